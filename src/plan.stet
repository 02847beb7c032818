// What a night has in store: its weather, who will have to get up, and what will go bump.
import random
import ./poses { Sleeper }
import ./warmth { Weather }

pub table Chore | wish: Str                       | doing: Str               | turns: Size {
  bathroom      | "needs the bathroom"            | "in the bathroom"        | 2
  water         | "is getting thirsty"            | "fetching water"         | 2
  back_door     | "wonders if the door is locked" | "checking the back door" | 3
  toast         | "is dreaming of toast"          | "making toast"           | 4
}

// Someone gets up at the first turn from `due` on at which they aren't deep asleep.
pub data Errand { who: Sleeper, chore: Chore, due: Int }

pub table Noise | title: Str {
  fox           | "A fox screams in the garden."
  car_alarm     | "A car alarm goes off."
  thunder       | "Thunder rolls over the roof."
  bins          | "The bin lorry reverses, slowly."
}

pub data Plan { weather: Weather, errands: List<Errand> = [], noise: (Int, Noise)? = none }

// The same seed and night always give the same plan. The first night is a gentle one.
pub fn Plan.draw(seed: u32, nights_slept: Size) -> Plan {
  // Every errand is due during the night, and after its first half hour.
  claim every planned in result.errands { 3 <= planned.due < 48 }

  claim if nights_slept == 0 {
    result.weather is :mild and result.errands.size == 2 and result.noise is none
  } else {
    result.errands.size == 3 and result.noise is some((turn, _)) and 0 <= turn < 48
  }

  var rng = random.stream(seed, nights_slept)
  var people: List<Sleeper> = [:ada, :ben]
  rng.shuffle(edit people)

  var errands: List<Errand> = [errand(edit rng, people[0], 8), errand(edit rng, people[1], 22)]
  if nights_slept == 0 { return Plan { weather: :mild, errands } }

  errands.push(errand(edit rng, people[0], 33))
  weather = Weather.all[rng.below(Weather.all.size)]
  Plan { weather, errands, noise: (rng.between(12, 42), Noise.all[rng.below(Noise.all.size)]) }
}

fn errand(edit rng: random.Rng, who: Sleeper, earliest: Int) -> Errand {
  Errand { who, chore: Chore.all[rng.below(Chore.all.size)], due: earliest + rng.below(8) }
}

// Drops the errands of theirs that are due by `turn`.
pub fn Plan.forget_due(edit self, who: Sleeper, turn: Int) {
  @errands.retain(planned => planned.who != who or planned.due > turn)
}

// Puts off any errand of theirs that would be due before `until`.
pub fn Plan.put_off(edit self, who: Sleeper, until: Int) {
  for edit planned in @errands {
    if planned.who == who { planned.due = max(planned.due, until) }
  }
}

test "both people get up each night, and the dog never does" (seed: u32, nights_slept: Size) {
  plan = Plan.draw(seed, nights_slept)
  expect Set.of(plan.errands.map(errand => errand.who)) == Set.of([Sleeper.ada, :ben])
}

test "nights differ" {
  expect Set.of([1, 2, 3, 4, 5, 6, 7, 8, 9].map(nights => Plan.draw(1, nights).weather)).size == 3
}
