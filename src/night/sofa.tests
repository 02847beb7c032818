// warnings.tests reads the sofa's warning off the screen.
import ../looks { Look }
import ../testing/places { at, lay }
import ../testing/player { Player }
import ../testing/screens { panel_of, sofa }

test "someone who lies awake for two hours goes to the sofa, and stays there" {
  var night = Night.new(Plan { weather: :frosty })
  for blanket in [Thing.red_blanket, :blue_blanket] { night.place(blanket, at(10, 8)) }

  while not night.is_over() { night.pass_turn() }
  expect night.absence(:ada) == :sofa
}

test "someone who is shut out waits, and then goes to the sofa" {
  var night = with_ben_displaced(), absences = List<Absence?>()
  for _ in 0..16 {
    night.pass_turn_with_ada_and_dog_still()
    absences.push(night.absence(:ben))
  }

  expect absences[1..13].all(absence => absence == :waiting) and absences[13] == :sofa
}

test "someone who is shut out takes a place that comes free, unless they've waited two hours" {
  (turns_waited, absence) = each((11, none), (12, some(Absence.sofa)))
  var night = with_ben_displaced()
  night.pass_turn_with_ada_and_dog_still()  // He's still fetching the water.
  for _ in 0..turns_waited {
    night.pass_turn_with_ada_and_dog_still()
    expect night.absence(:ben) == :waiting
  }

  lay(edit night.bed.bodies, bodies.bedtime_posture(:dog))
  night.pass_turn_with_ada_and_dog_still()
  expect night.absence(:ben) == absence
}

test "someone whose two hours are up goes to the sofa, even if a place has just come free" {
  var player = Player.with_seed(1018, each(Look.all), nights_slept: 1)
  expect panel_of(player.wait_until("05:10"), :ada) == ["Ada     no room to get in!", sofa]
  expect not player.night().bed.bodies.moves(:ada).is_empty()
  expect panel_of(player.wait_until("05:20"), :ada) == ["Ada     on the sofa"]
}

test "someone who has got back to sleep stops eyeing the sofa" {
  var night = Night.new(Plan { weather: :mild })
  for _ in 0..8 { night.sleeps[Int(Sleeper.ada)].drift(0) }
  expect not night.is_losing_patience(:ada)
  night.sleeps[Int(Sleeper.ada)].drift(0)
  expect night.is_losing_patience(:ada)
  for _ in 0..3 { night.sleeps[Int(Sleeper.ada)].drift(100) }
  expect night.stage(:ada) is :sound and not night.is_losing_patience(:ada)
}
