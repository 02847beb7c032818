import ../testing/places { at }

test "a nap is a good one if the dog was sound or deep asleep, and not cold" {
  var night = Night.new(Plan { weather: :mild })
  night.pass_turn()
  (stage, is_dog_cold, naps) = each(
    (Stage.awake, false, 0),
    (Stage.light, false, 0),
    (Stage.sound, false, 1),
    (Stage.deep, false, 1),
    (Stage.sound, true, 0),
    (Stage.deep, true, 0),
  )

  people = each(Stage.awake, Stage.deep)
  night.log[0] = Snapshot {
    bodies: Bodies.at_bedtime(),
    stages: [people, people, stage],
    is_dog_cold,
  }

  expect night.naps() == List.filled(naps, bodies.bedtime_posture(:dog))
}

test "the dog's first cold doze at the foot of the bed isn't a nap to remember" {
  var night = Night.new(Plan { weather: :frosty })
  for _ in 0..2 { night.pass_turn() }
  expect night.stage(:dog) is :sound | :deep and night.naps().is_empty()
}

test "under blankets, each turn of the dog's first doze is a nap" {
  var night = Night.new(Plan { weather: :frosty })
  for blanket in [Thing.red_blanket, :blue_blanket] { night.place(blanket, at(5, 7)) }

  for _ in 0..2 { night.pass_turn() }
  expect night.naps() == List.filled(2, bodies.bedtime_posture(:dog))
}
