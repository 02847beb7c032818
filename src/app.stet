// The state of a game, and what the player can do. This module knows nothing about the screen.
import ./bedding { Placement, Refusal, Thing }
import ./diary { Diary }
import ./grid { Cell }
import ./morning { Report, Territory }
import ./night { CallRefusal, Night }
import ./poses { Sleeper }

// The thing that the player has picked, and where it would go. It stays where it is until it's
// placed, so thinking takes no time.
pub data Hand { thing: Thing, placement: Placement }

pub type Notice =
  | placed(Thing)
  | refilled
  | called(Sleeper)
  | refused(Refusal)
  | call_refused(Sleeper, CallRefusal)
  | nothing_picked

pub type App {
  pub readonly diary: Diary,
  pub readonly night: Night,
  pub readonly report: Report? = none,  // once the night is over
  pub readonly hand: Hand? = none,
  pub readonly notice: Notice? = none,
  is_playing: Bool = false,  // whether the player has asked the clock to run by itself
}
  // There's a report just when the night is over, and it's about that night.
  claim match @report {
    some(report) => @night.is_over()
      and report.log == @night.log
      and report.territory == Territory.overnight(@night.log)
    none => not @night.is_over()
  }
  // The diary has all that the dog remembered at bedtime, and by morning the night's naps too.
  claim @diary.memory
    == if @report is none {
      @night.bed.memory
    } else {
      @night.bed.memory.after_night(@night.naps())
    }

pub fn App.new(diary: Diary) -> App { App { diary, night: diary.next_night() } }

// Where a thing from the floor or the tin is first held.
const middle_of_bed = Placement { middle: Cell { x: grid.columns / 2, y: grid.rows / 2 } }

pub fn App.pick(edit self, thing: Thing) {
  from = if thing is :biscuit { none } else { @night.bed.bedding.placement(thing) }
  @hand = Hand { thing, placement: from else middle_of_bed }
  @notice = none
}

pub fn App.pick_next(edit self) {
  next = if @hand is some(hand) { (Int(hand.thing) + 1) % Thing.all.size } else { 0 }
  @pick(Thing.all[next])
}

pub fn App.let_go(edit self) { (@hand, @notice) = (none, none) }

pub fn App.aim(edit self, offset: Cell) { @adjust(placement => placement.nudged(offset)) }

pub fn App.turn(edit self) {
  @adjust(placement => Placement { ..placement, is_turned: not placement.is_turned })
}

fn App.adjust(edit self, change: fn(Placement) -> Placement) {
  if edit @hand is some(hand) {
    hand.placement = change(hand.placement)
    @notice = none
  } else {
    @notice = :nothing_picked
  }
}

// A job is free before lights out, and takes a turn after that.
spec fn App.has_spent_a_job(self, earlier: App) -> Bool {
  @night.turn
    == if earlier.night.turn == 0 { 0 } else { min(earlier.night.turn + 1, night.turn_count) }
}

pub fn App.place(edit self) {
  claim if @notice is some(:placed(_)) { @has_spent_a_job(old self) } else { @night == old @night }

  hand = @hand else {
    @notice = :nothing_picked
    return
  }

  @night.place(hand.thing, hand.placement) catch reason {
    @notice = :refused(reason)
    return
  }

  @hand = none
  @finish_job(:placed(hand.thing))
}

pub fn App.refill_bottle(edit self) {
  claim if @notice == :refilled { @has_spent_a_job(old self) } else { @night == old @night }

  @night.refill_bottle() catch reason {
    @notice = :refused(reason)
    return
  }

  @finish_job(:refilled)
}

pub fn App.call_back(edit self, who: Sleeper) {
  claim if @notice == :called(who) { @has_spent_a_job(old self) } else { @night == old @night }
  claim @hand == old @hand

  @night.call_back(who) catch reason {
    @notice = :call_refused(who, reason)
    return
  }

  @finish_job(:called(who))
}

fn App.finish_job(edit self, job: Notice) {
  if @night.turn > 0 { @wait() }
  @notice = job
}

pub fn App.wait(edit self) {
  claim @night.turn == min(old @night.turn + 1, night.turn_count)

  // The night's naps go into the dog's memory once, as it ends.
  claim @diary.memory
    == if @night.is_over() and not (old @night).is_over() {
      (old @diary.memory).after_night(@night.naps())
    } else {
      old @diary.memory
    }

  // The tin is topped up then too.
  claim if @night.is_over() and not (old @night).is_over() {
    @diary.biscuits == min(@night.bed.bedding.biscuits.in_tin + 2, 4)
  }

  @notice = none
  if @night.is_over() { return }
  @night.pass_turn()
  if @night.is_over() {
    @report = Report.new(@night.log)
    @diary.record(@night)
  }
}

pub fn App.start_next_night(edit self) {
  claim @night.bed.memory == old @diary.memory and @diary == old @diary
  claim @night.bed.bedding.biscuits.in_tin == @diary.biscuits

  self = App.new(@diary)
}

pub fn App.toggle_play(edit self) { @is_playing = not @is_playing }

// How the player has set the clock. It's `paused` while they decide where to put something.
pub type ClockSetting = stopped | playing | paused

pub fn App.clock_setting(self) -> ClockSetting {
  if not @is_playing { :stopped } else if @hand is none { :playing } else { :paused }
}
