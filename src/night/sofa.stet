// When someone gives up and goes to the sofa, and the warning that comes first.
part of night

// Someone gives up after two hours in all of lying awake, or of standing with no room to get in.
const patience = 12

// Whether someone is waiting for room, or lying awake.
spec fn Night.is_losing_sleep(self, who: Sleeper) -> Bool {
  match @absences[Int(who)] {
    some(why) => why is :waiting
    none => @sleeps[Int(who)].stage() is :awake
  }
}

// How long they've spent that way tonight.
spec fn Night.minutes_lost(self, who: Sleeper) -> Int {
  @sleeps[Int(who)].turns_awake * turn_minutes
}

spec fn Night.has_given_up(self, who: Sleeper) -> Bool {
  @absence(who) == :sofa or (who is not :dog and @minutes_lost(who) >= 120)
}

fn Night.is_out_of_patience(self, who: Sleeper) -> Bool {
  @stage(who) is :awake and @sleeps[Int(who)].turns_awake >= patience
}

// Whether the sofa warning applies. Someone who is shut out or on an errand counts as awake.
pub fn Night.is_losing_patience(self, who: Sleeper) -> Bool {
  claim result
    == (who is :ada | :ben
      and @absence(who) != :sofa
      and (@posture(who) is none or @stage(who) is :awake | :light)
      and @minutes_lost(who) >= 90)

  if who is :dog or @absence(who) == :sofa { return false }
  is_nearly_out = @sleeps[Int(who)].turns_awake + fair_warning >= patience
  @stage(who) is :light | :awake and is_nearly_out
}
