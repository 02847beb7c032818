// How everyone's sleep changes at the end of a turn, once they've all had their chance to move.
part of night

fn Night.drift(edit self, who: Sleeper) {
  proved require if @has_given_up(who) { @absence(who) == :sofa }
  proved require not @is_just_called(who)

  claim if @absence(who) != :sofa {
    @minutes_lost(who)
      == (old self).minutes_lost(who) + (if @is_losing_sleep(who) { 10 } else { 0 })
  }

  claim every other: Sleeper {
    if other != who { @sleeps[Int(other)] == (old @sleeps)[Int(other)] }
  }

  claim if who is :dog { @turns_full() == max((old self).turns_full() - 1, 0) }

  if @absence(who) is some(:errand(_, _)) { return }
  target = match @feeling(who) {
    some(feeling) => sleep.natural_depth(who, @turn) - sleep.unrest(who, feeling)
    none => 0
  }

  @sleeps[Int(who)].drift(target)
}

spec fn Night.has_noise_in(self, turn: Int) -> Bool { @plan.noise is some((at, _)) and at == turn }

// The night's noise reaches everyone, if it falls in this turn.
fn Night.make_noise(edit self) {
  claim @has_woken_nobody_since(old self)
  claim @turns_full() == if @has_noise_in(@turn) { 0 } else { (old self).turns_full() }
  claim if @has_noise_in(@turn) { @stage(:dog) is :light | :awake }

  if @plan.noise is some((turn, noise)) and turn == @turn {
    @events.push((@turn, :noise(noise)))
    for edit sleeper in @sleeps { sleeper.startle() }
  }
}

// The dog can tell in its sleep when a place has come free, or there's a biscuit on the bed.
fn Night.tempt_dog(edit self) {
  claim @has_woken_nobody_since(old self) and @turns_full() == (old self).turns_full()
  claim if (old self).stage(:dog) is :light | :awake
      or (@bed.bedding.biscuit() is not none and @turns_full() == 0) {
    @stage(:dog) is :light | :awake
  }

  is_place_free = @absences.any(absence => absence is some(:errand(_, _)))
  if is_place_free or @bed.bedding.biscuit() is not none { @sleeps[Int(Sleeper.dog)].tempt() }
}

spec fn Night.has_woken_nobody_since(self, earlier: Night) -> Bool {
  every who: Sleeper {
    @minutes_lost(who) == earlier.minutes_lost(who)
      and @is_losing_sleep(who) == earlier.is_losing_sleep(who)
  }
}

// ## What `pass_turn` claims, where `earlier` is the night before the turn

// A noise leaves the dog no more than dozing. So does a biscuit on the bed, unless it's full.
spec fn Night.stirred_dog_for_noise_or_biscuit(self, earlier: Night) -> Bool {
  if @has_noise_in(earlier.turn) or (@bed.bedding.biscuit() is not none and @turns_full() == 0) {
    @stage(:dog) is :light | :awake
  }
}
