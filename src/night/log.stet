// The record of each turn, from which come the morning's report and the dog's memory.
part of night

// How things stood at the end of a turn.
pub data Snapshot { bodies: Bodies, stages: [Stage; 3], is_dog_cold: Bool = false }

// This is none for someone who was out of bed.
pub fn Snapshot.stage(self, who: Sleeper) -> Stage? {
  if @bodies.posture(who) is none { none } else { @stages[Int(who)] }
}

spec fn Night.is_shown_by(self, entry: Snapshot) -> Bool {
  entry.bodies == @bed.bodies
    and entry.is_dog_cold == (@posture(:dog) is some(posture) and @bed.is_cold(posture))
    and every who: Sleeper { entry.stages[Int(who)] == @stage(who) }
}

fn Night.snapshot(self) -> Snapshot {
  claim @is_shown_by(result)

  Snapshot {
    bodies: @bed.bodies,
    stages: [@stage(:ada), @stage(:ben), @stage(:dog)],
    is_dog_cold: @feeling(:dog) is some(feeling) and feeling.is_cold(),
  }
}

// Where the dog lay, in each turn that it slept well and wasn't cold.
pub fn Night.naps(self) -> List<Posture> {
  claim every posture: Posture {
    result.has(posture) == any then in @log {
      then.bodies.posture(:dog) == posture
        and then.stages[Int(Sleeper.dog)] is :sound | :deep
        and not then.is_dog_cold
    }
  }

  good = @log.filter(then => then.stage(:dog) is some(:sound | :deep) and not then.is_dog_cold)
  good.filter_map(then => then.bodies.posture(:dog))
}

// ## What `pass_turn` claims, where `earlier` is the night before the turn

// The log gains just this turn, as it really ended.
spec fn Night.logged_turn(self, earlier: Night) -> Bool {
  @log.size == earlier.log.size + 1
    and @log[..earlier.log.size] == earlier.log
    and @log.last() is some(last)
    and @is_shown_by(last)
}
