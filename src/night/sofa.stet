// When someone gives up and goes to the sofa, and the warning that comes first.
part of night

// Someone gives up after two hours in all of lying awake, or of standing with no room to get in.
const patience = 12

// Whether someone is waiting for room, or lying awake.
spec fn Night.is_losing_sleep(self, who: Sleeper) -> Bool {
  match @absences[Int(who)] {
    some(why) => why is :waiting
    none => @sleeps[Int(who)].stage() is :awake
  }
}

// How long they've spent that way tonight.
spec fn Night.minutes_lost(self, who: Sleeper) -> Int {
  @sleeps[Int(who)].turns_awake * turn_minutes
}

spec fn Night.has_given_up(self, who: Sleeper) -> Bool {
  @absence(who) == :sofa or (who is not :dog and @minutes_lost(who) >= 120)
}

fn Night.is_out_of_patience(self, who: Sleeper) -> Bool {
  @stage(who) is :awake and @sleeps[Int(who)].turns_awake >= patience
}

// Whether the sofa warning applies. Someone who is shut out or on an errand counts as awake.
pub fn Night.is_losing_patience(self, who: Sleeper) -> Bool {
  claim result
    == (who is :ada | :ben
      and @absence(who) != :sofa
      and (@posture(who) is none or @stage(who) is :awake | :light)
      and @minutes_lost(who) >= 90)

  if who is :dog or @absence(who) == :sofa { return false }
  is_nearly_out = @sleeps[Int(who)].turns_awake + fair_warning >= patience
  @stage(who) is :light | :awake and is_nearly_out
}

// ## What `pass_turn` claims, where `earlier` is the night before the turn

// A turn that ends with someone waiting or lying awake costs them ten minutes. No other does.
spec fn Night.counted_time_lost(self, earlier: Night) -> Bool {
  every who: Sleeper {
    if @absence(who) != :sofa {
      @minutes_lost(who) == earlier.minutes_lost(who) + (if @is_losing_sleep(who) { 10 } else { 0 })
    }
  }
}

// A person goes to the sofa as soon as they've lost two hours, and never before. They stay there.
spec fn Night.sent_to_sofa_after_two_hours(self, earlier: Night) -> Bool {
  every who: Sleeper { (@absence(who) == :sofa) == earlier.has_given_up(who) }
}

// Nobody goes to the sofa unless the sofa warning applies, whether they were in bed or not.
spec fn Night.sent_to_sofa_only_after_warning(self, earlier: Night) -> Bool {
  every who: Sleeper {
    if earlier.absence(who) != :sofa and @absence(who) == :sofa { earlier.is_losing_patience(who) }
  }
}
