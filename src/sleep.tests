test "sleep deepens and lightens a little at a time" {
  var sleep = Sleep.new(:ada), stages = List<Stage>()
  for target in [100, 100, 100, 100, 100, -50, -50, -50, -50] {
    sleep.drift(target)
    stages.push(sleep.stage())
  }

  expect stages == [:awake, :light, :sound, :sound, :deep, :sound, :light, :light, :awake]
}

test "cold, heat, a crowd and a missing pillow each make a person's sleep lighter" {
  cosy = Feeling { warmth: 80, crowding: 0, has_pillow: true }
  expect unrest(:ada, cosy) == 0
  worse = each(
    Feeling { ..cosy, warmth: 50 },
    Feeling { ..cosy, warmth: 110 },
    Feeling { ..cosy, crowding: 5 },
    Feeling { ..cosy, has_pillow: false },
  )
  expect unrest(:ada, worse) >= 15
}

test "a pose gets stiffer for eighty minutes, and rolling over or getting up is a relief" {
  var sleep = Sleep.new(:ada)
  for stiffness in [3, 6, 9, 12, 15, 18, 21, 24, 24] {
    sleep.drift(60)
    expect sleep.stiffness == stiffness
  }

  if each(true, false) { sleep.roll_over() } else { sleep.get_up() }
  expect sleep.stiffness == 0
}

test stage_at {
  19 => :awake
  20 => :light
  49 => :light
  50 => :sound
  74 => :sound
  75 => :deep
}

test "a biscuit is slept off at full depth for six turns, and then sleep lightens as usual" {
  var sleep = Sleep.new(:dog), depths = List<Int>()
  sleep.eat_biscuit()
  for _ in 0..8 {
    sleep.drift(0)
    if sleep.turns_full > 0 { sleep.tempt() }
    depths.push(sleep.depth)
  }

  expect depths == [100, 100, 100, 100, 100, 100, 78, 56]
}
