// The dog eats a biscuit, and sleeps it off. bedding.stet has the tin, and where a biscuit can go.
part of night

pub fn Night.biscuits_eaten(self) -> Size { @bed.bedding.biscuits.eaten }

// How many more turns the dog will spend sleeping off a biscuit, if there's no noise.
pub fn Night.turns_full(self) -> Size { @sleeps[Int(Sleeper.dog)].turns_full }

// Whether the dog's head is on this cell, or on one of the eight around it.
spec fn Night.is_dogs_head_beside(self, cell: Cell) -> Bool {
  @posture(:dog) is some(dog) and -1 <= dog.head.x - cell.x <= 1 and -1 <= dog.head.y - cell.y <= 1
}

// The dog eats a biscuit that it can reach. Nothing has changed its sleep since the turn began.
fn Night.eat_biscuit(edit self) {
  // It's then full for this turn, which `drift` has yet to count off, and for the six of an hour.
  claim if (old @bed.bedding).biscuit() is some(cell)
      and (old self).stage(:dog) is not :deep
      and @is_dogs_head_beside(cell) {
    @biscuits_eaten() == (old self).biscuits_eaten() + 1
      and @bed.bedding.biscuit() is none
      and @turns_full() == 1 + 6
  } else {
    self == old self
  }

  claim @minutes_lost(:dog) == (old self).minutes_lost(:dog)
  claim every who: Sleeper {
    if who is not :dog { @sleeps[Int(who)] == (old @sleeps)[Int(who)] }
  }

  cell = @bed.bedding.biscuit() else return
  dog = @posture(:dog) else panic("the dog is always in bed")
  if @stage(:dog) is :deep or dog.head.steps_to(cell) > 1 { return }
  @bed.bedding.eat_biscuit()
  @sleeps[Int(Sleeper.dog)].eat_biscuit()
  @events.push((@turn, :ate_biscuit))
}

// Whether the night has come from `earlier` by one job or one turn, as far as a full dog goes.
spec fn Night.sleeps_on_from(self, earlier: Night) -> Bool {
  @plan.noise == earlier.plan.noise
    and earlier.turn <= @turn <= earlier.turn + 1
    and (@turn > earlier.turn
      or (@posture(:dog), @turns_full()) == (earlier.posture(:dog), earlier.turns_full()))
    and if earlier.turns_full() > 0 and @turn > earlier.turn and not @has_noise_in(earlier.turn) {
      @posture(:dog) == earlier.posture(:dog)
        and @turn + @turns_full() == earlier.turn + earlier.turns_full()
    }
}

// Once the dog has eaten, it lies still for an hour unless there's a noise. `states` has the night
// as the turn in which it ate left it, and as it was after each later turn or job.
pub proof fn fed_dog_lies_still(states: [Night], now: Size) {
  require now < states.size, states[0].turns_full() == 6
  require every at in 1..states.size { states[at].sleeps_on_from(states[at - 1]) }
  require (states[now].turn - states[0].turn) * turn_minutes <= 60
  require every turn in states[0].turn..states[now].turn { not states[now].has_noise_in(turn) }

  claim states[now].posture(:dog) == states[0].posture(:dog)
  claim states[now].turn + states[now].turns_full() == states[0].turn + 6

  if now > 0 { fed_dog_lies_still(states, now - 1) }
}

// ## What `pass_turn` claims, where `earlier` is the night before the turn

// The dog eats a biscuit only if it ends its move beside one, and didn't begin the turn deep
// asleep.
spec fn Night.fed_dog_only_within_reach(self, earlier: Night) -> Bool {
  if @biscuits_eaten() != earlier.biscuits_eaten() {
    @biscuits_eaten() == earlier.biscuits_eaten() + 1
      and earlier.stage(:dog) is not :deep
      and earlier.bed.bedding.biscuit() is some(cell)
      and @is_dogs_head_beside(cell)
  }
}

// A biscuit that's left on the bed hasn't moved, and is one that the dog couldn't eat.
spec fn Night.left_no_biscuit_within_reach(self, earlier: Night) -> Bool {
  if @bed.bedding.biscuit() is some(cell) {
    earlier.bed.bedding.biscuit() == cell
      and (earlier.stage(:dog) is :deep or not @is_dogs_head_beside(cell))
  }
}

// Eating starts an hour of sleeping it off, which only a noise cuts short.
spec fn Night.timed_sleeping_it_off(self, earlier: Night) -> Bool {
  @turns_full()
    == if @has_noise_in(earlier.turn) {
      0
    } else if @biscuits_eaten() > earlier.biscuits_eaten() {
      6
    } else {
      max(earlier.turns_full() - 1, 0)
    }
}
