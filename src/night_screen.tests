// These tests read the warnings off a screen of 80 by 24.
import ./plan { Errand, Plan }
import ./testing/player { Player, keys_to }
import ./testing/screens {
  sofa, toast, door, thirst, panel_of, warnings_of, dogs_sleep, shows_time, shows_tin, news_of,
  expect_news, rests,
}

test "the same seed and keys give the same first morning" {
  var player = Player.with_seed(7, :painted)
  chart = player.press(" ".repeat(48)).lines()
  expect chart[3].starts_with("Ada") and chart[3].contains("7h20 asleep, rest 76")
  expect chart[5].starts_with("Ben") and chart[5].contains("3h00 asleep, rest 26")
  expect chart[7].starts_with("Noodle") and chart[7].contains("8h00 asleep, rest 78")
}

test "the same seed and keys give the same second morning" {
  var player = Player.with_seed(7, each(Look.all), nights_slept: 1)
  chart = player.press(" ".repeat(48)).lines()
  expect chart[3].starts_with("Ada") and chart[3].contains("2h10 asleep, rest 20")
  expect chart[5].starts_with("Ben") and chart[5].contains("7h20 asleep, rest 78")
  expect chart[7].starts_with("Noodle") and chart[7].contains("7h40 asleep, rest 73")
}

test "the dog remembers just the cells where the panel showed it sleeping well and comfortable" {
  var player = Player.with_seed(3, :lettered), good = Set<grid.Cell>()
  for _ in 0..2 {
    while not player.night().is_over() {
      _ = player.press(" ")

      // The morning hides the last turn's panel, so this draws its own.
      var frame = Frame.new((80, 24))
      draw(edit frame, player.state, :lettered)
      panel = panel_of(frame.text(), :dog)
      if panel[0].contains("zZ") and panel[2] == "comfortable" {
        good.extend((player.night().posture(:dog) else panic("it's in bed")).cells())
      }
    }

    _ = player.press("n")
    remembered = grid.bed_cells.filter(cell => player.night().bed.memory.fondness(cell) > 0)
    expect Set.of(remembered) == good and not good.is_empty()
  }
}

test "the news tells of the turn that has just passed, and no other" {
  errands: List<Errand> = [Errand { who: :ada, chore: :water, due: 3 }]
  var player =
    Player.with_night(Night.new(Plan { weather: :mild, errands, noise: (3, :fox) }), :lettered)
  for (time, is_news) in [("23:30", false), ("23:40", true), ("23:50", false)] {
    screen = player.wait_until(time)
    expect screen.contains("Ada gets up.") == is_news and screen.contains("A fox") == is_news
  }
}

// What happened in the last turn, and isn't in this news.
fn left_out_of(told: Str, tonight: Night) -> List<Event> {
  latest = tonight.events.filter(((turn, _)) => turn + 1 == tonight.turn)
  latest.map(((_, event)) => event).filter(event => not told.contains(words.event(event)))
}

test "turning over on the spot doesn't wear out a tuck" {
  var player = Player.with_seed(0, each(Look.all))
  _ = player.press("1\r2\r")
  for time in ["23:10", "23:20", "23:30", "23:40"] {
    screen = player.wait_until(time)
    expect screen.contains("blue blanket     tucked ●●●·")
    if time == "23:30" { expect screen.contains("red blanket      tucked ●···") }
  }
}

test "a fight over the blankets doesn't crowd out the noise that stirred everyone" {
  var player = Player.with_seed(8746, each(Look.all), nights_slept: 1)
  told = news_of(player.wait_until("06:10"))
  expect left_out_of(told, player.night()).any(event => event is :upset(_, :dragged(_)))
  expect plan.Noise.all.any(noise => told.contains(noise.title))
}

test "the news doesn't stop in the middle of a sentence" {
  var player = Player.with_seed(175, each(Look.all), nights_slept: 1)
  told = news_of(player.wait_until("05:10"))
  expect not left_out_of(told, player.night()).is_empty()
  expect told.ends_with(".")
}

// A blanket that isn't turned, and covers rows 1 to 6 from this column on.
fn blanket_from(column: Int) -> grid.Area {
  grid.Area { corner: grid.Cell { x: column, y: 1 }, width: 5, height: 6 }
}

fn dog_under_blue_blanket(tonight: Night) -> Int {
  dog = tonight.posture(:dog) else panic("it's in bed")
  dog.cells().count(cell => tonight.bed.bedding.covers(:blue_blanket, cell))
}

test "the dog hogs a blanket to the left, when down and left would cover no more" {
  var player = Player.with_seed(0, :lettered)
  _ = player.wait_until("23:40")
  expect player.night().bed.bedding.area(:blue_blanket) == blanket_from(7)
  expect news_of(player.wait_until("23:50"))
    == "Noodle hogs the blue blanket. Noodle tries the trestle table."
  expect player.night().bed.bedding.area(:blue_blanket) == blanket_from(6)
  expect dog_under_blue_blanket(player.night()) == 8
}

test "a dog that's wholly under a blanket leaves it alone" {
  var player = Player.with_seed(0, :lettered)
  told = news_of(player.wait_until("01:00"))
  expect told.contains("Ben shrugs the blue blanket aside.") and not told.contains("hogs")
  expect told.contains("Noodle tries the trestle table.")
  expect player.night().bed.bedding.area(:blue_blanket) == blanket_from(7)
  expect dog_under_blue_blanket(player.night()) == Sleeper.dog.cell_count
}

test "however busy the turn, the news is whole sentences, and has what I most need to know" (
  rolls: List<(Sleeper, poses.Pose)>,
  upsets: List<(Sleeper, bedding.Upset)>,
  absences: [night.Absence?; 2],
  noise: plan.Noise?,
  has_notice: Bool,
) {
  var vital = List<night.Event>()
  for index, who in [Sleeper.ada, :ben] {
    vital.push(if absences[index] is some(why) { :left(who, why) } else { :came_back(who) })
  }

  if noise is some(heard) { vital.push(:noise(heard)) }

  // A turn has one biscuit to tell of at most, and the next test has that.
  bedding_upsets = upsets.filter(((_, what)) => what != :kicked_off(:biscuit))
  events = rolls.map(((who, to)) => night.Event.rolled(who, :log, to))
    + bedding_upsets.map(((who, what)) => night.Event.upset(who, what))
    + vital
  var player = Player.with_night(night.with_events(events), :lettered)
  shown = news_of(player.press(if has_notice { "\r" } else { "" }))
  told = events.filter(event => shown.contains(words.event(event)))
  untold = events.filter(event => not told.has(event))

  var rest = shown.replace(words.notice(:nothing_picked), "")
  for event in told { rest = rest.replace(words.event(event), "") }
  expect rest.is_blank() and vital.all(event => told.has(event))

  // Something is only left out for lack of room, and never for a smaller matter.
  expect untold.is_empty() or shown.size > 100  // A sentence takes up to 47 of the 160 columns.
  if told.any(event => event is :rolled(_, _, _)) {
    expect untold.all(event => event is :rolled(_, _, _))
  }

  if told.any(event => event is :upset(_, :dragged(_))) {
    expect not untold.any(event => event is :upset(_, :kicked_off(_) | :loosened(_)))
  }
}

test "the news never drops a biscuit, and a biscuit never makes me miss a noise or an absence" {
  biscuit = each(Event.ate_biscuit, Event.upset(:ben, :kicked_off(:biscuit)))
  ben = each(Event.left(:ben, :sofa), Event.left(:ben, :errand(:toast, 4)), Event.came_back(:ben))
  vital: List<Event> = [:left(:ada, :sofa), ben, :noise(each(plan.Noise.all))]
  lesser: List<Event> = [:upset(:dog, :kicked_off(:white_pillow)), :rolled(:dog, :sphinx, :gallop)]
  tonight = night.with_events(lesser + vital + [biscuit])
  var notices: List<app.Notice?> = [none, :refilled]
  for thing in Thing.all { notices.push(:placed(thing)) }
  for notice in notices {
    shown = news_with(tonight, notice)
    expect (vital + [biscuit]).all(event => shown.contains(words.event(event)))
  }

  // Ben can't both leave and knock it off. In any real turn, there's room to say that I put it
  // down.
  if biscuit is :ate_biscuit or ben is :came_back(_) {
    expect news_with(tonight, :placed(:biscuit)).starts_with("You put down a biscuit.")
  }

  // These take no time, so the rest of the news has been seen already.
  for notice in [app.Notice.nothing_picked, :refused(:dog_on_bottle), :refused(:tin_empty)] {
    expect news_with(tonight, notice).starts_with("{words.notice(notice)} {words.event(biscuit)}")
  }
}

fn news_with(tonight: Night, notice: app.Notice?) -> Text {
  var player = Player.with_night(tonight, :lettered, notice)
  news_of(player.press(""))
}

test "the list of things says what state each is in" {
  var player = Player.with_night(Night.new(Plan { weather: :mild }), :lettered)
  (keys, row) = each(
    ("", "red blanket      loose"),
    ("1\r", "red blanket      tucked ●●●●"),
    ("1\r ", "red blanket      tucked ●●●·"),
    ("", "hot water bottle on floor"),
    ("3hhhhhjjjj\r ", "hot water bottle warm   ●●●●"),
    ("6\r", "green pillow     on bed"),
  )

  expect player.press(keys).contains(row)
}

test "the outline shows whether the thing in my hand would be refused" {
  var player = Player.with_night(Night.new(Plan { weather: :mild }), :lettered)
  expect player.press("3").contains("++")
  expect player.press("jj").contains("!!") and player.press("\r").contains("is in the way")
}

test "a refill that the dog refuses takes no time" {
  var player = Player.with_night(Night.new(Plan { weather: :mild }), :lettered)
  _ = player.press("3j\r")
  while not player.night().bed.bodies.covers(:dog, grid.Cell { x: 5, y: 5 }) {
    if player.night().is_over() { panic("the bottle lures the dog") }
    _ = player.press(" ")
  }

  before = copy player.night()
  expect player.press("f").contains("is not giving it back") and player.night() == before
}

test "tab reaches the biscuit after the green pillow, and then goes round" {
  var player = Player.with_seed(0, each(Look.all))
  _ = player.press("6\t")
  expect player.state.hand?.thing == :biscuit
  _ = player.press("\t")
  expect player.state.hand?.thing == :red_blanket
}

test "the busiest news has room for a call, and for all that I mustn't miss" {
  biscuit = each(Event.ate_biscuit, Event.upset(:ben, :kicked_off(:biscuit)))
  ada = each(Event.left(:ada, :sofa), Event.left(:ada, :errand(:toast, 4)), Event.came_back(:ada))
  ben = each(Event.came_back(:ben), Event.left(:ben, :shut_out))
  people: List<Event> = if each(true, false) { [ada, ben] } else { [ben, ada] }
  vital = people + [biscuit, :noise(each(plan.Noise.all))]
  shown = news_with(night.with_events(vital), :called(:ben))
  expect shown.starts_with("You call Ben back to bed.")
  expect vital.all(event => shown.contains(words.event(event)))
}
