// These tests read the warnings of errands and of the sofa off a screen of 80 by 24.
import ./bedding { Thing }
import ./looks { Look }
import ./night { Night }
import ./plan { Errand, Plan }
import ./poses { Sleeper }
import ./words
import ./testing/player { Player }
import ./testing/screens { door, panel_of, sofa, thirst, toast, warnings_of }

test "the sofa warning can go, and come back with an errand's" {
  var player = Player.with_seed(139, each(Look.all), nights_slept: 1)
  expect warnings_of(player.wait_until("04:00"), :ada) == [sofa]
  expect warnings_of(player.wait_until("04:10"), :ada).is_empty()
  for time in ["04:20", "04:30", "04:40", "04:50"] {
    expect warnings_of(player.wait_until(time), :ada) == [sofa, toast]
  }

  expect panel_of(player.wait_until("05:00"), :ada) == ["Ada     making toast", sofa]
}

test "the longest warning isn't cut short by the sofa warning" {
  var player = Player.with_seed(81, each(Look.all), nights_slept: 1)
  for time in ["02:20", "02:30", "02:40", "02:50"] {
    expect warnings_of(player.wait_until(time), :ada) == [sofa, door]
  }

  expect panel_of(player.wait_until("03:00"), :ada) == ["Ada     checking the back door", sofa]
}

test "an errand's warning stays while the sofa warning comes and goes" {
  var player = Player.with_seed(56, each(Look.all), nights_slept: 1)
  expect warnings_of(player.wait_until("04:00"), :ada) == [sofa, thirst]
  expect warnings_of(player.wait_until("04:10"), :ada) == [thirst]
  expect warnings_of(player.wait_until("04:20"), :ada) == [thirst]
  expect warnings_of(player.wait_until("04:30"), :ada) == [sofa, thirst]
}

test "someone who is shut out still warns of their next errand" {
  var planned = Plan.draw(1018, 1)
  planned.errands.push(Errand { who: :ada, chore: :back_door, due: 36 })  // That's 05:00.
  remembered = Player.with_seed(1018, :lettered, nights_slept: 1).night().bed.memory
  var player = Player.with_night(Night.new(planned, remembered), each(Look.all))
  shut_out = "Ada     no room to get in!"
  expect panel_of(player.wait_until("04:30"), :ada) == [shut_out, door]
  expect panel_of(player.wait_until("04:40"), :ada) == [shut_out, sofa, door]
}

test "someone who is shut out eyes the sofa before they go to it" {
  var player = Player.with_seed(1018, each(Look.all), nights_slept: 1)
  shut_out = "Ada     no room to get in!"
  expect panel_of(player.wait_until("04:30"), :ada) == [shut_out]
  for time in ["04:40", "04:50", "05:00", "05:10"] {
    expect panel_of(player.wait_until(time), :ada) == [shut_out, sofa]
  }

  expect panel_of(player.wait_until("05:20"), :ada) == ["Ada     on the sofa"]
}

test "someone who is eyeing the sofa goes on eyeing it during their errand" {
  var player = Player.with_seed(7, each(Look.all))
  for time in ["03:30", "03:40", "03:50"] {
    expect warnings_of(player.wait_until(time), :ben) == [sofa, toast]
  }

  for time in ["04:00", "04:10", "04:20", "04:30"] {
    expect panel_of(player.wait_until(time), :ben) == ["Ben     making toast", sofa]
  }

  expect panel_of(player.wait_until("04:50"), :ben) == ["Ben     on the sofa"]
}

test "a second errand is warned of beside the first, and during it" {
  errands: List<Errand> = [
    Errand { who: :ada, chore: :toast, due: 3 },
    Errand { who: :ada, chore: :water, due: 6 },
  ]
  var player = Player.with_night(Night.new(Plan { weather: :mild, errands }), each(Look.all))
  expect warnings_of(player.wait_until("23:30"), :ada) == [toast, thirst]
  expect panel_of(player.wait_until("23:40"), :ada) == ["Ada     making toast", thirst]
}

test "someone on the sofa has no warning" {
  errands: List<Errand> = [Errand { who: :ada, chore: :toast, due: 47 }]
  var player = Player.with_night(Night.new(Plan { weather: :frosty, errands }), each(Look.all))
  expect panel_of(player.wait_until("06:40"), :ada) == ["Ada     on the sofa"]
}

// ## Whole nights, against a model

// In turns.
const half_hour = 3
const hour = 6
const hour_and_a_half = 9
const two_hours = 12

// What a test keeps track of for itself, so that it needn't ask the game when a warning applies.
data Tally {
  waiting: List<Errand>,          // the errands that haven't been begun
  turns_lost: [Int; 3] = [0; 3],  // how often a turn left each sleeper awake or shut out
  called: List<Sleeper> = [],     // who has been called back from the sofa
}

// Counts a call that I make on this screen, and says whether it should be answered.
fn Tally.call(edit self, who: Sleeper, turn: Int, screen: Str) -> Bool {
  if @called.has(who) or not panel_of(screen, who)[0].ends_with("on the sofa") { return false }
  @called.push(who)
  @turns_lost[Int(who)] = hour
  @waiting = @waiting.filter(errand => not (errand.who == who and errand.due <= turn))
  for edit errand in @waiting {
    if errand.who == who and errand.due <= turn + half_hour { errand.due = turn + half_hour + 1 }
  }

  true
}

// Counts the turn that led to this screen.
fn Tally.read(edit self, screen: Str) {
  for who in [Sleeper.ada, :ben] {
    status = panel_of(screen, who)[0]
    expect status.ends_with("on the sofa") == (@turns_lost[Int(who)] >= two_hours)
    if status.ends_with("awake") or status.ends_with("no room to get in!") {
      @turns_lost[Int(who)] += 1
    }
  }
}

// The warnings that the rules call for, where `status` is the row that has the sleeper's name.
fn Tally.warnings_due(self, turn: Int, who: Sleeper, status: Str) -> List<Text> {
  var due = List<Text>()
  if status.ends_with("on the sofa") { return due }
  is_settled = status.contains("sound asleep") or status.contains("deep asleep")
  if not is_settled and @turns_lost[Int(who)] >= hour_and_a_half { due.push(sofa) }
  for errand in @waiting {
    if errand.who == who and turn >= errand.due - half_hour { due.push(errand.chore.wish) }
  }

  due
}

// Expects the stage of sleep, pose and complaints of someone in bed, or else why they're up.
fn expect_status(panel: [Text], tonight: Night, who: Sleeper) {
  if tonight.absence(who) is some(why) {
    expect panel[0].ends_with(words.absence(why))
    return
  }

  complaints = words.complaints(who, tonight.feeling(who) else panic("they're in bed"))
  expect panel[0].contains(tonight.stage(who).title)
  expect tonight.posture(who) is some(posture) and panel[1] == posture.pose.title
  expect panel[2] == if complaints.is_empty() { "comfortable" } else { complaints.join(", ") }
}

fn expect_panel(screen: Str, tonight: Night, tally: Tally) {
  for who in Sleeper.all {
    panel = panel_of(screen, who)
    expect warnings_of(screen, who) == tally.warnings_due(tonight.turn, who, panel[0])
    expect_status(panel, tonight, who)
  }

  expect Thing.all.all(thing => screen.contains("■ {thing.title} "))
}

// Waits through a night, and checks the whole panel at every turn. `calls` says whom I try to call
// back in each turn.
fn watch_night(planned: Plan, look: Look, calls: [Sleeper?] = []) -> Tally {
  var player = Player.with_night(Night.new(planned), look)
  var tally = Tally { waiting: planned.errands }
  var screens: List<Text> = [player.press("")]
  for turn in 0..night.turn_count {
    if turn > 0 { tally.read(screens[turn]) }
    expect_panel(screens[turn], player.night(), tally)
    var keys = " "
    if calls.get(turn) is some(some(who)) and who is not :dog {
      keys = if who is :ada { "a" } else { "b" }
      if not tally.call(who, turn, screens[turn]) { keys += " " }
    }

    screens.push(player.press(keys))
    expect player.night().turn == turn + 1
    for (when, event) in player.night().events {
      if when == turn and event is :began_absence(who, :sofa) {
        // Wherever they were, the screen just before warned of it.
        expect panel_of(screens[turn], who).has(sofa)
      }

      if when == turn and event is :began_absence(who, :errand(chore, _)) {
        // Whatever the plan said, nobody gets up without half an hour's warning.
        expect screens[turn - half_hour..=turn].all(seen => panel_of(seen, who).has(chore.wish))
        begun = tally.waiting.find_where(errand => errand.who == who and errand.due <= turn)
        expect tally.waiting.remove(begun else panic("it was due")).chore == chore
      }
    }
  }

  tally
}

test "every warning shows for just as long as it applies" (
  seed: u32,
  nights_slept: u8,
  look: Look,
) {
  _ = watch_night(Plan.draw(seed, nights_slept), look)
}

// Generated nights may all be calm ones, so these are some on which patience runs short.
test "the sofa warning comes after an hour and a half, and the sofa after two hours" {
  (seed, nights_slept, turns_lost) =
    each((139, 1, two_hours), (81, 1, two_hours), (60, 0, hour_and_a_half), (2, 0, two_hours))

  tally = watch_night(Plan.draw(u32(seed), nights_slept), :lettered)
  expect tally.turns_lost.any(lost => lost >= turns_lost)
}

type Start = Int where half_hour <= it <= 30
type Delay = Int where 0 <= it <= 6

// A drawn plan keeps its errands well apart, so this moves them together.
test "no warning hides another when the errands come close together" (
  seed: u32,
  start: Start,
  delays: [Delay; 3],
  look: Look,
) {
  var planned = Plan.draw(seed, 1)
  for index, edit errand in planned.errands { errand.due = start + delays[index] }
  _ = watch_night(planned, look)
}

// Someone goes to the sofa on most nights that are left to themselves.
test "whenever I call, only a first call gets anyone off the sofa, and every warning still shows" (
  seed: u32,
  nights_slept: u8,
  calls: [Sleeper?; 48],
  look: Look,
) {
  _ = watch_night(Plan.draw(seed, nights_slept), look, calls)
}

// Ada is on the sofa from turn 22, and the back door falls due in turn 28.
test "an errand that falls due just after a call still gets its half hour of warning" {
  called_in = each(24..=28)
  var calls: [Sleeper?; 48] = [none; 48]
  for turn in called_in..48 { calls[turn] = :ada }
  tally = watch_night(Plan.draw(9, 1), :lettered, calls)
  expect tally.called == [:ada] and tally.waiting.is_empty()
}

// ## The fullest panel

test "the panel has room for both sofa warnings and all of a night's errands at once" {
  seed: u32 = each(1, 2)  // Ben has two errands with the first, and Ada with the second.
  errands = Plan.draw(seed, 1).errands.map(errand => Errand { ..errand, due: half_hour })
  tonight = night.with_both_eyeing_the_sofa(Plan { weather: :frosty, errands })
  var player = Player.with_night(tonight, each(Look.all))
  screen = player.press("")
  expect screen.count(sofa) == 2
  expect_panel(screen, tonight, Tally { waiting: errands, turns_lost: [9, 9, 0] })
}

test "sleeping it off hides nothing, even with every warning showing at once" {
  seed: u32 = each(1, 2)
  errands = Plan.draw(seed, 1).errands.map(errand => Errand { ..errand, due: half_hour })
  eyeing = night.with_both_eyeing_the_sofa(Plan { weather: :frosty, errands })
  var player = Player.with_night(night.with_dog_about_to_eat(eyeing, 0), each(Look.all))
  screen = player.press(" ")
  expect screen.count(sofa) == 2 and screen.contains("sleeping it off until 00:10")
  expect_panel(screen, player.night(), Tally { waiting: errands, turns_lost: [10, 10, 0] })
}
