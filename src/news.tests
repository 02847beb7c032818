// These tests read the news off a screen of 80 by 24.
import ./bedding { Thing }
import ./looks { Look }
import ./plan { Errand, Plan }
import ./poses { Sleeper }
import ./testing/player { Player }
import ./testing/screens { news_of }

// What happened in the last turn, and isn't in this news.
fn left_out_of(told: Str, tonight: Night) -> List<Event> {
  latest = tonight.events.filter(((turn, _)) => turn + 1 == tonight.turn)
  latest.map(((_, event)) => event).filter(event => not told.contains(words.event(event)))
}

fn news_with(tonight: Night, notice: app.Notice?) -> Text {
  var player = Player.with_night(tonight, :lettered, notice)
  news_of(player.press(""))
}

test "the news tells of the turn that has just passed, and no other" {
  errands: List<Errand> = [Errand { who: :ada, chore: :water, due: 3 }]
  var player =
    Player.with_night(Night.new(Plan { weather: :mild, errands, noise: (3, :fox) }), :lettered)
  for (time, is_news) in [("23:30", false), ("23:40", true), ("23:50", false)] {
    screen = player.wait_until(time)
    expect screen.contains("Ada gets up.") == is_news and screen.contains("A fox") == is_news
  }
}

test "a fight over the blankets doesn't crowd out the noise that stirred everyone" {
  var player = Player.with_seed(8746, each(Look.all), nights_slept: 1)
  told = news_of(player.wait_until("06:10"))
  expect left_out_of(told, player.night()).any(event => event is :upset(_, :dragged(_)))
  expect plan.Noise.all.any(noise => told.contains(noise.title))
}

test "the news doesn't stop in the middle of a sentence" {
  var player = Player.with_seed(175, each(Look.all), nights_slept: 1)
  told = news_of(player.wait_until("05:10"))
  expect not left_out_of(told, player.night()).is_empty()
  expect told.ends_with(".")
}

test "however busy the turn, the news is whole sentences, and has what I most need to know" (
  rolls: List<(Sleeper, poses.Pose)>,
  upsets: List<(Sleeper, bedding.Upset)>,
  absences: [night.Absence?; 2],
  noise: plan.Noise?,
  has_notice: Bool,
) {
  var vital = List<Event>()
  for index, who in [Sleeper.ada, :ben] {
    vital.push(
      if absences[index] is some(why) { :began_absence(who, why) } else { :came_back(who) }
    )
  }

  if noise is some(heard) { vital.push(:noise(heard)) }

  // A turn has one biscuit to tell of at most, and the next test has that.
  bedding_upsets = upsets.filter(((_, what)) => what != :kicked_off(:biscuit))
  events = rolls.map(((who, to)) => Event.rolled(who, :log, to))
    + bedding_upsets.map(((who, what)) => Event.upset(who, what))
    + vital
  var player = Player.with_night(night.with_events(events), :lettered)
  shown = news_of(player.press(if has_notice { "\r" } else { "" }))
  told = events.filter(event => shown.contains(words.event(event)))
  untold = events.filter(event => not told.has(event))

  var rest = shown.replace(words.notice(:nothing_picked), "")
  for event in told { rest = rest.replace(words.event(event), "") }
  expect rest.is_blank() and vital.all(event => told.has(event))

  // Something is only left out for lack of room, and never for a smaller matter.
  expect untold.is_empty() or shown.size > 100  // A sentence takes up to 47 of the 160 columns.
  if told.any(event => event is :rolled(_, _, _)) {
    expect untold.all(event => event is :rolled(_, _, _))
  }

  if told.any(event => event is :upset(_, :dragged(_))) {
    expect not untold.any(event => event is :upset(_, :kicked_off(_) | :loosened(_)))
  }
}

test "the news never drops a biscuit, and a biscuit never makes me miss a noise or an absence" {
  biscuit = each(Event.ate_biscuit, Event.upset(:ben, :kicked_off(:biscuit)))
  ben = each(
    Event.began_absence(:ben, :sofa),
    Event.began_absence(:ben, :errand(:toast, 4)),
    Event.came_back(:ben),
  )
  vital: List<Event> = [:began_absence(:ada, :sofa), ben, :noise(each(plan.Noise.all))]
  lesser: List<Event> = [:upset(:dog, :kicked_off(:white_pillow)), :rolled(:dog, :sphinx, :gallop)]
  tonight = night.with_events(lesser + vital + [biscuit])
  var notices: List<app.Notice?> = [none, :refilled]
  for thing in Thing.all { notices.push(:placed(thing)) }
  for notice in notices {
    shown = news_with(tonight, notice)
    expect (vital + [biscuit]).all(event => shown.contains(words.event(event)))
  }

  // Ben can't both leave and knock it off. In any real turn, there's room to say that I put it
  // down.
  if biscuit is :ate_biscuit or ben is :came_back(_) {
    expect news_with(tonight, :placed(:biscuit)).starts_with("You put down a biscuit.")
  }

  // These take no time, so the rest of the news has been seen already.
  for notice in [app.Notice.nothing_picked, :refused(:dog_on_bottle), :refused(:tin_empty)] {
    expect news_with(tonight, notice).starts_with("{words.notice(notice)} {words.event(biscuit)}")
  }
}

test "the busiest news has room for a call, and for all that I mustn't miss" {
  biscuit = each(Event.ate_biscuit, Event.upset(:ben, :kicked_off(:biscuit)))
  ada = each(
    Event.began_absence(:ada, :sofa),
    Event.began_absence(:ada, :errand(:toast, 4)),
    Event.came_back(:ada),
  )
  ben = each(Event.came_back(:ben), Event.began_absence(:ben, :waiting))
  people: List<Event> = if each(true, false) { [ada, ben] } else { [ben, ada] }
  vital = people + [biscuit, :noise(each(plan.Noise.all))]
  shown = news_with(night.with_events(vital), :called(:ben))
  expect shown.starts_with("You call Ben back to bed.")
  expect vital.all(event => shown.contains(words.event(event)))
}
