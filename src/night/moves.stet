// What a sleeper does with their one chance to move in a turn.
part of night

// The spec's words for who rolls over. Someone who is awake does too.
spec fn Night.should_roll(self, who: Sleeper, from: Posture) -> Bool {
  @stage(who) is not :deep
    and (@bed.is_cold(from) or @bed.is_cramped(who, from) or @stage(who) is :light | :awake)
}

spec fn Night.is_best_move(self, who: Sleeper, to: Posture) -> Bool {
  @bed.bodies.is_one_move(who, to) and every other: Posture {
    if @bed.bodies.is_one_move(who, other) {
      @senses(who).comfort(other) <= @senses(who).comfort(to)
    }
  }
}

fn Night.act(edit self, who: Sleeper) {
  // A sleeper who stays in bed takes the best move if they should roll, and otherwise lies still.
  claim if (old self).posture(who) is some(from) and @posture(who) is some(to) {
    if (old self).should_roll(who, from) { (old self).is_best_move(who, to) } else { to == from }
  }

  // Turning over on the very same cells is no roll. It makes no news, is no relief from stiffness
  // and upsets no bedding.
  claim if (old self).posture(who) is some(from) and @posture(who) is some(to) {
    if to.lies_just_like(from) { self == old self }
  }

  // The dog never leaves the bed, and nor does a deep sleeper.
  claim if (old self).posture(who) is not none and @posture(who) is none {
    who is not :dog and (old self).stage(who) is not :deep
  }

  // Someone who gets back in takes the best place that's left.
  claim if (old self).posture(who) is none and @posture(who) is some(to) {
    (old self).is_best_move(who, to)
  }

  // Nobody is left waiting who had room at the head of either side.
  claim if @absence(who) == :waiting {
    every posture: Posture {
      if posture.head.y <= 1 and (posture.head.x <= 3 or posture.head.x >= 7) {
        not (old @bed.bodies).has_room(who, posture)
      }
    }
  }

  // However someone comes to lie in a new way, they aren't stiff from it yet. Lying still is no
  // relief.
  claim if @posture(who) is some(to) {
    @sleeps[Int(who)].stiffness
      == if (old self).posture(who) == to { (old @sleeps)[Int(who)].stiffness } else { 0 }
  }

  // This is when they go to the sofa or answer a call. Lost time is counted later, by `drift`.
  claim (@absence(who) == :sofa) == (old self).has_given_up(who)
  claim @calls[Int(who)] == if (old self).was_called(who) { :answered } else { :unused }
  claim @minutes_lost(who) == (old self).minutes_lost(who)

  // Someone only begins an errand from bed, and only one of their own that's due.
  claim if @absence(who) is some(:errand(chore, _)) {
    if (old self).absence(who) is some(why) {
      why is :errand(begun, _) and begun == chore
    } else {
      (old self).is_due(who, chore)
    }
  }

  // Only deep sleep keeps a person in bed once an errand is due.
  claim every chore: Chore {
    if who is not :dog and (old self).is_due(who, chore) and (old self).absence(who) is none {
      (@absence(who) is none) == ((old self).stage(who) is :deep)
    }
  }

  // The plan loses only the errand that's begun.
  claim every errand in old @plan.errands {
    @plan.errands.has(errand)
      or (errand.who == who and @absence(who) == :errand(errand.chore, errand.chore.turns))
  }

  // Moving may knock the biscuit off, but nothing else happens to the biscuits or the full dog.
  claim @bed.bedding.biscuit() is none or @bed.bedding.biscuit() == (old @bed.bedding).biscuit()
  claim @biscuits_eaten() == (old self).biscuits_eaten()
  claim @turns_full() == (old self).turns_full() and @stage(:dog) == (old self).stage(:dog)

  // The others are left as they were.
  claim every other: Sleeper {
    if other != who {
      @posture(other) == (old self).posture(other)
        and @sleeps[Int(other)] == (old @sleeps)[Int(other)]
        and @absence(other) == (old self).absence(other)
        and @calls[Int(other)] == (old @calls)[Int(other)]
    }
  }

  from = @posture(who) else return @come_back(who)
  if who is :dog or @stage(who) is :deep { return @stir(who, from) }

  if @is_out_of_patience(who) {
    @begin_absence(who, :sofa)
  } else if @find_due_errand(who) is some(at) {
    chore = @plan.errands.remove(at).chore
    @begin_absence(who, :errand(chore, chore.turns))
  } else {
    @stir(who, from)
  }
}

fn Night.stir(edit self, who: Sleeper, from: Posture) {
  proved require @posture(who) == from

  claim @sleeps[Int(who)].stiffness
    == if @posture(who) == from { (old @sleeps)[Int(who)].stiffness } else { 0 }

  senses = @senses(who)
  feeling = senses.feeling(from)
  proof comfort.feeling_is_true(senses, @bed, from)
  if not sleep.is_restless(@stage(who), feeling.is_cold(), feeling.is_cramped()) { return }

  to = senses.best_move(@bed.bodies, who) else panic("staying put is always a move")
  if to == from { return }
  @bed.bodies.lay(who, to)
  @sleeps[Int(who)].roll_over()
  @events.push((@turn, :rolled(who, from.pose, to.pose)))
  @upset_bedding(who, to)
}

fn Night.upset_bedding(edit self, who: Sleeper, to: Posture) {
  claim @differs_only_in_bedding(old self)
  claim @bed.bedding.biscuit() is none or @bed.bedding.biscuit() == (old @bed.bedding).biscuit()

  for upset in @bed.bedding.disturb(to) { @events.push((@turn, :upset(who, upset))) }
}

// ## What `pass_turn` claims, where `earlier` is the night before the turn

// Deep sleepers stay put.
spec fn Night.kept_deep_sleepers_still(self, earlier: Night) -> Bool {
  every who: Sleeper {
    if earlier.posture(who) is some(from) and earlier.stage(who) is :deep { @posture(who) == from }
  }
}

// Nobody leaps across the bed.
spec fn Night.moved_heads_a_cell_at_most(self, earlier: Night) -> Bool {
  every who: Sleeper {
    if earlier.posture(who) is some(from) and @posture(who) is some(to) {
      from.head.steps_to(to.head) <= 1
    }
  }
}
