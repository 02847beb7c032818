// What the morning's report says about a night: how well everyone slept, and who got the bed.
import ./bodies { Bodies }
import ./grid { Cell }
import ./night { Snapshot }
import ./poses { Sleeper }
import ./sleep { Stage }

table worth(stage: Stage?) -> Int {
  none or some(:awake) => 0
  some(:light)         => 60
  some(:sound)         => 90
  some(:deep)          => 100
}

// How well someone slept, out of 100.
pub fn rest(log: [Snapshot], who: Sleeper) -> Int {
  require not log.is_empty()

  claim 0 <= result <= 100

  // A night with no sleep is worth nothing, and a night of deep sleep gets full marks.
  claim if every then in log { then.stage(who) is none | some(:awake) } { result == 0 }
  claim if every then in log { then.stage(who) == :deep } { result == 100 }

  log.sum(snapshot => worth(snapshot.stage(who))) / log.size
}

pub fn turns_asleep(log: [Snapshot], who: Sleeper) -> Int {
  log.count(snapshot => snapshot.stage(who) is some(:light | :sound | :deep))
}

// A cell is held by whoever lies on it, or else by whoever blocks it. The dog wins any dispute.
fn holder(bodies: Bodies, cell: Cell) -> Sleeper? {
  claim every who: Sleeper {
    if bodies.covers(who, cell) { result == who }
  }

  claim if result is some(who) { bodies.posture(who) is not none }

  if bodies.occupant(cell) is some(who) { return who }
  for who in [Sleeper.dog, :ada, :ben] {
    if bodies.posture(who) is some(posture) and posture.span().has(cell) { return who }
  }

  none
}

// It takes an hour to make a cell one's own.
const turns_to_own = 6

// Whose a cell is, given who held it in each turn. The dog wins a tie.
fn owner(holders: [Sleeper?]) -> Sleeper? {
  // A cell only goes to someone who held it for an hour, and nobody held it longer.
  claim match result {
    some(who) => holders.count_of(who) >= 6
      and every other: Sleeper { holders.count_of(other) <= holders.count_of(who) }
    none => every who: Sleeper { holders.count_of(who) < 6 }
  }

  claim if result is some(who) and who is not :dog {
    holders.count_of(Sleeper.dog) < holders.count_of(who)
  }

  ada = holders.count(held => held == :ada)
  ben = holders.count(held => held == :ben)
  dog = holders.count(held => held == :dog)
  longest = max(dog, max(ada, ben))
  if longest < turns_to_own { return none }
  if dog == longest { :dog } else if ada == longest { :ada } else { :ben }
}

// The owner of each cell, in the order of `grid.bed_cells`.
pub type Territory { owners: List<Sleeper?> }

pub fn Territory.at_bedtime() -> Territory {
  sleepers = Bodies.at_bedtime()
  Territory { owners: grid.bed_cells.map(cell => holder(sleepers, cell)) }
}

pub fn Territory.overnight(log: [Snapshot]) -> Territory {
  Territory {
    owners: grid.bed_cells.map(cell => owner(log.map(then => holder(then.bodies, cell)))),
  }
}

pub fn Territory.owner(self, cell: Cell) -> Sleeper? { @owners[cell.index()] }

pub fn Territory.size(self, who: Sleeper) -> Int { @owners.count(owner => owner == who) }

pub table Verdict | stars: Size | title: Str {
  routed          | 0           | "The greyhound gets the bed."
  ragged          | 1           | "A ragged night. Somebody will need coffee."
  decent          | 2           | "A decent night, considering the legs."
  blissful        | 3           | "Bliss. Everybody slept, even the people."
}

// A night is only as good as the worse of the couple's.
pub fn verdict(log: [Snapshot]) -> Verdict {
  // Each star takes enough rest for both of them.
  claim (result.stars >= 1) == (rest(log, :ada) >= 40 and rest(log, :ben) >= 40)
  claim (result.stars >= 2) == (rest(log, :ada) >= 55 and rest(log, :ben) >= 55)
  claim (result.stars == 3) == (rest(log, :ada) >= 65 and rest(log, :ben) >= 65)

  match min(rest(log, :ada), rest(log, :ben)) {
    ..=39 => :routed
    40..=54 => :ragged
    55..=64 => :decent
    else => :blissful
  }
}

pub data Report { log: List<Snapshot>, territory: Territory }

pub fn Report.new(log: [Snapshot]) -> Report { Report { log, territory: Territory.overnight(log) } }
