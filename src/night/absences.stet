// Being out of bed, and climbing back in.
part of night

// Why someone is out of bed. They're `waiting` to climb in once they've been shut out, or called
// from the sofa.
pub type Absence = errand(Chore, turns_left: Size) | waiting | sofa

pub fn Night.absence(self, who: Sleeper) -> Absence? { @absences[Int(who)] }

// Gets someone out of bed, or gives someone who is already up a new reason to stay out.
fn Night.begin_absence(edit self, who: Sleeper, why: Absence) {
  proved require who is not :dog, not @is_just_called(who)
  proved require (why is :sofa) == @has_given_up(who)

  @bed.bodies.get_up(who)
  @sleeps[Int(who)].get_up()
  @absences[Int(who)] = why
  @events.push((@turn, :began_absence(who, why)))
}

fn Night.come_back(edit self, who: Sleeper) {
  claim if @posture(who) is not none { @sleeps[Int(who)].stiffness == 0 }
  claim (@absence(who) == :sofa) == (old self).has_given_up(who)

  match @absence(who) else panic("whoever is out of bed has a reason") {
    :sofa => return
    :errand(chore, turns_left) if turns_left > 1 => {
      @absences[Int(who)] = :errand(chore, turns_left - 1)
      return
    }
    :errand(_, _) | :waiting => {}
  }

  was_shut_out = @absence(who) == :waiting and not @is_just_called(who)
  if @is_just_called(who) { @calls[Int(who)] = :answered }

  if @is_out_of_patience(who) {
    @begin_absence(who, :sofa)
  } else if @senses(who).best_move(@bed.bodies, who) is some(to) {
    @bed.bodies.lay(who, to)
    @sleeps[Int(who)].roll_over()
    @absences[Int(who)] = none
    @events.push((@turn, :came_back(who)))
    @upset_bedding(who, to)
  } else if not was_shut_out {
    @begin_absence(who, :waiting)
  }
}
