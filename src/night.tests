// Sets up nights for tests. The tests of each rule are beside it, in night/.
import ./testing/places { Column, Row, at, lay }

type Action = wait | place(Thing, x: Column, y: Row, is_turned: Bool) | refill

fn Night.try_action(edit self, action: Action) {
  match action {
    :wait => {}
    :place(thing, x, y, is_turned) => @place(thing, at(x, y, is_turned)) catch _ {}
    :refill => @refill_bottle() catch _ {}
  }
}

fn with_errand(chore: Chore, due: Int) -> Night {
  Night.new(Plan { weather: :mild, errands: [plan.Errand { who: :ben, chore, due }] })
}

fn Night.pass_turn_with_dog_still(edit self) {
  @sleeps[Int(Sleeper.dog)] = Sleep.new(:dog)
  @pass_turn()
}

// Ada could leave room on her side if she rolled.
fn Night.pass_turn_with_ada_and_dog_still(edit self) {
  @sleeps[Int(Sleeper.ada)] = Sleep.new(:dog)  // It begins the night deep asleep.
  @pass_turn_with_dog_still()
}

// Ben has just gone for water. The dog is lying across his side, and Ada fills hers.
fn with_ben_displaced() -> Night {
  var night = with_errand(:water, 0)
  night.pass_turn()
  sprawled = Posture { pose: :trestle, head: Cell { x: 6, y: 1 } }
  lay(edit night.bed.bodies, sprawled)
  night
}

// A night on which both people have already lain awake for an hour and a half.
pub fn with_both_eyeing_the_sofa(planned: Plan) -> Night {
  var night = Night.new(planned)
  for who in [Sleeper.ada, :ben] {
    for _ in 0..9 { night.sleeps[Int(who)].drift(0) }
  }

  night
}

// A night whose first turn is said to have brought just these events.
pub fn with_events(events: [Event]) -> Night {
  var night = Night.new(Plan { weather: :mild })
  night.pass_turn()
  night.events = events.map(event => (Turn(0), event))
  night
}

fn Night.put_biscuit(edit self, x: Column, y: Row) { @place(:biscuit, at(x, y)) }

// A night on which the dog has just rolled onto a biscuit, with one of its paws.
pub fn with_dog_on_biscuit() -> Night {
  var night = Night.new(Plan { weather: :mild })
  night.put_biscuit(2, 8)
  sprawled = Posture { pose: :sphinx, head: Cell { x: 2, y: 7 } }
  lay(edit night.bed.bodies, sprawled)
  night
}

// The dog is about to eat a biscuit, in the turn that begins at `turn`.
pub fn with_dog_about_to_eat(take night: Night, turn: Turn) -> Night {
  while night.turn < turn { night.pass_turn_with_dog_still() }
  night.sleeps[Int(Sleeper.dog)].startle()
  night.put_biscuit(3, 8)
  night
}
