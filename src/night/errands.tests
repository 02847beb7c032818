// warnings.tests reads the errands' warnings off the screen.

test "an errand waits for deep sleep to end, and takes the time that its chore does" {
  var night = with_errand(:back_door, 5)
  for _ in 0..5 { night.pass_turn_with_dog_still() }
  expect night.stage(:ben) is :deep and night.coming_chores(:ben) == [:back_door]
  while night.stage(:ben) is :deep { night.pass_turn_with_dog_still() }
  for _ in 0..3 {
    night.pass_turn_with_dog_still()
    expect night.posture(:ben) is none
  }

  night.pass_turn_with_dog_still()
  expect night.posture(:ben) is not none and night.coming_chores(:ben).is_empty()
}

test "the dog wakes for the place that someone leaves, and moves into it" {
  var night = with_errand(:toast, 0)
  left = bodies.bedtime_posture(:ben).cells()
  expect night.stage(:dog) is :deep
  for _ in 0..4 { night.pass_turn() }
  expect left.count(cell => night.bed.bodies.covers(:dog, cell)) >= 3
}
