// Calling someone back from the sofa.
part of night

// Someone who is called back from the sofa is only half won over, and counts an hour as lost.
const grudge = 6

// Each person's one call of the night. It's `just_made` until their next chance to move.
type Call = unused | just_made | answered

pub type CallRefusal = not_on_sofa | called_before

fn Night.was_called(self, who: Sleeper) -> Bool { @calls[Int(who)] is not :unused }

fn Night.is_just_called(self, who: Sleeper) -> Bool { @calls[Int(who)] is :just_made }

// Gets someone off the sofa. They'll try to climb in at their next chance to move.
pub fn Night.call_back(edit self, who: Sleeper) {
  // It works just once a night, and only on the sofa. A refused call changes nothing.
  claim succeeds == ((old self).absence(who) == :sofa and not (old self).was_called(who))
  claim if fails { self == old self }

  // They're only half won over.
  claim if succeeds {
    @absence(who) == :waiting and @is_just_called(who) and @minutes_lost(who) == 60
  }

  // They forget just the errands that are due. The rest are only put off for a full warning.
  claim if succeeds {
    every errand in old @plan.errands {
      if errand.who == who and errand.due > @turn {
        any kept in @plan.errands { @is_kept_as(errand, kept) }
      }
    }
  }

  claim if succeeds {
    every kept in @plan.errands {
      if kept.who == who {
        any errand in old @plan.errands { errand.due > @turn and @is_kept_as(errand, kept) }
      }
    }
  }

  // The call itself stirs nobody else, and leaves their night as it was.
  claim @bed == old @bed and @turn == old @turn and @log == old @log and @sleeps_on_from(old self)
  claim every other: Sleeper {
    if other != who {
      @sleeps[Int(other)] == (old @sleeps)[Int(other)]
        and @absence(other) == (old self).absence(other)
        and @calls[Int(other)] == (old @calls)[Int(other)]
    }
  }

  claim every errand: Errand {
    if errand.who != who { @plan.errands.has(errand) == (old @plan.errands).has(errand) }
  }

  if @absence(who) != :sofa { fail CallRefusal.not_on_sofa }
  if @was_called(who) { fail CallRefusal.called_before }

  @calls[Int(who)] = :just_made
  @absences[Int(who)] = :waiting
  @sleeps[Int(who)].set_turns_awake(grudge)
  @plan.forget_due(who, @turn)

  // The sofa shows no warnings, so their half hour of warning can only start on the next screen.
  @plan.put_off(who, @turn + 1 + fair_warning)
}

// Whether `kept` is the same errand, due when it was or in 40 minutes, whichever is later.
spec fn Night.is_kept_as(self, errand: Errand, kept: Errand) -> Bool {
  kept.who == errand.who and kept.chore == errand.chore and kept.due == max(errand.due, @turn + 4)
}

// As a night goes on, only someone's one call gets them off the sofa or changes when an errand of
// theirs is due, and it leaves none due within half an hour.
spec fn Night.follows(self, earlier: Night) -> Bool {
  earlier.turn <= @turn
    and (every errand in @plan.errands {
      if @was_called_since(earlier, errand.who) {
        (errand.due - earlier.turn) * turn_minutes > 30
      } else {
        earlier.plan.errands.has(errand)
      }
    })
    and (every who: Sleeper {
      if earlier.was_called(who) { @was_called(who) }
    })
    and every who: Sleeper {
      if earlier.absence(who) == :sofa { @absence(who) == :sofa or @was_called_since(earlier, who) }
    }
}

spec fn Night.was_called_since(self, earlier: Night, who: Sleeper) -> Bool {
  @was_called(who) and not earlier.was_called(who)
}

proof fn follows_all_earlier(states: [Night], now: Size) {
  require now < states.size
  require every at in 1..states.size { states[at].follows(states[at - 1]) }

  claim every then in 0..now + 1 { states[now].follows(states[then]) }

  if now > 0 { follows_all_earlier(states, now - 1) }
}

// Someone who has left the sofa and gone back to it stays there. `states` has the night as it
// began, and as it was after each turn or job.
pub proof fn nobody_leaves_the_sofa_twice(
  states: [Night],
  who: Sleeper,
  first: Size,
  away: Size,
  second: Size,
  now: Size,
) {
  require first < away < second <= now < states.size
  require every at in 1..states.size { states[at].follows(states[at - 1]) }
  require states[first].absence(who) == :sofa, states[away].absence(who) != :sofa
  require states[second].absence(who) == :sofa

  claim states[now].absence(who) == :sofa

  follows_all_earlier(states, away)
  follows_all_earlier(states, second)
  follows_all_earlier(states, now)
}

// ## What `pass_turn` claims, where `earlier` is the night before the turn

// Whoever has been called climbs in or is shut out, and a turn calls nobody.
spec fn Night.answered_calls(self, earlier: Night) -> Bool {
  every who: Sleeper {
    if earlier.is_just_called(who) {
      @calls[Int(who)] is :answered and @absence(who) is none | some(:waiting)
    } else {
      @calls[Int(who)] == earlier.calls[Int(who)]
    }
  }
}
