// Errands, and the half hour of warning that each one gets.
part of night

// How many turns ahead the player is told that someone will get up.
const fair_warning = 3

spec fn Night.is_due(self, who: Sleeper, chore: Chore) -> Bool {
  any errand in @plan.errands {
    errand.who == who and errand.chore == chore and errand.due <= @turn
  }
}

// Where the plan has the first errand of theirs that's due.
fn Night.find_due_errand(self, who: Sleeper) -> Int? {
  @plan.errands.find_where(errand => errand.who == who and errand.due <= @turn)
}

// All that someone will soon have to get up for. Someone on the sofa runs no errands.
pub fn Night.coming_chores(self, who: Sleeper) -> List<Chore> {
  claim every chore: Chore {
    result.has(chore)
      == (@absence(who) != :sofa and any errand in @plan.errands {
        errand.who == who and errand.chore == chore and (errand.due - @turn) * turn_minutes <= 30
      })
  }

  if @absence(who) == :sofa { return [] }
  coming = @plan.errands.filter(errand => errand.who == who and errand.due <= @turn + fair_warning)
  coming.map(errand => errand.chore)
}

// Whether no errand is due so soon after lights out that its warning would be cut short.
pub spec fn Night.has_time_to_warn(self) -> Bool {
  every errand in @plan.errands { errand.due * turn_minutes >= 30 }
}

// An errand that's due has been listed for a whole half hour. `states` has the night as it began,
// and as it was after each turn or job.
pub proof fn due_errand_was_listed(states: [Night], now: Size, who: Sleeper, chore: Chore) {
  require now < states.size, states[0].has_time_to_warn()
  require every at in 1..states.size { states[at].follows(states[at - 1]) }
  require states[now].is_due(who, chore), states[now].absence(who) is none

  claim states[now].turn * turn_minutes >= 30
  claim every then in 0..now + 1 {
    if (states[now].turn - states[then].turn) * turn_minutes <= 30 {
      states[then].coming_chores(who).has(chore)
    }
  }

  follows_all_earlier(states, now)
}

// ## What `pass_turn` claims, where `earlier` is the night before the turn

// Nobody gets up for an errand that wasn't coming, or before it's due.
spec fn Night.began_only_due_errands(self, earlier: Night) -> Bool {
  every who: Sleeper {
    if earlier.absence(who) is none and @absence(who) is some(:errand(chore, _)) {
      earlier.coming_chores(who).has(chore) and earlier.is_due(who, chore)
    }
  }
}

// An errand goes on coming until they get up for it, or go to the sofa.
spec fn Night.kept_errands_coming(self, earlier: Night) -> Bool {
  every who: Sleeper, chore: Chore {
    if earlier.coming_chores(who).has(chore) and not @coming_chores(who).has(chore) {
      @absence(who) == :errand(chore, chore.turns) or @absence(who) == :sofa
    }
  }
}
