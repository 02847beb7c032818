test "everyone sleeps deeply at some time, and everyone rolls over" {
  var night = Night.new(Plan { weather: :mild }), slept = Set<Sleeper>()
  while not night.is_over() {
    night.pass_turn()
    slept.extend(Sleeper.all.filter(who => night.stage(who) is :deep))
  }

  for who in Sleeper.all {
    expect slept.has(who)
    expect night.events.any(((_, event)) => event is :rolled(roller, _, _) and roller == who)
  }
}

test "a noise leaves nobody more than dozing" {
  var night = Night.new(Plan { weather: :mild, noise: (4, :fox) })
  for _ in 0..5 { night.pass_turn() }
  expect Sleeper.all.all(who => night.stage(who) is :light | :awake)
}
