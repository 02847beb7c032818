// How the game words what happens.
import ./app { Notice }
import ./bedding { Refusal, Upset }
import ./comfort { Feeling }
import ./night { Absence, Event, Turn }
import ./poses { Sleeper }

const lights_out_minutes = 23 * 60

pub fn clock(turn: Turn) -> Text {
  minutes = lights_out_minutes + turn * night.turn_minutes
  "{(minutes / 60 % 24).zero_pad(2)}:{(minutes % 60).zero_pad(2)}"
}

expect [clock(0), clock(7), clock(48)] == ["23:00", "00:10", "07:00"]

pub fn complaints(who: Sleeper, feeling: Feeling) -> List<Text> {
  var found = List<Text>()
  if feeling.is_cold() { found.push("cold") }
  if who is :dog { return found }
  if feeling.is_hot() { found.push("hot") }
  if feeling.is_cramped() { found.push("cramped") }
  if not feeling.has_pillow { found.push("no pillow") }
  found
}

test complaints {
  :ada, Feeling { warmth: 60, crowding: 3, has_pillow: true }  => []
  :ada, Feeling { warmth: 59, crowding: 3, has_pillow: true }  => ["cold"]
  :ada, Feeling { warmth: 95, crowding: 4, has_pillow: true }  => ["cramped"]
  :ben, Feeling { warmth: 96, crowding: 0, has_pillow: false } => ["hot", "no pillow"]
  :dog, Feeling { warmth: 96, crowding: 0, has_pillow: false } => []
  :dog, Feeling { warmth: 59, crowding: 0, has_pillow: false } => ["cold"]
}

pub const bedtime = "Bedtime. Arrange the bed for free, and press space for lights out. After that, each job takes ten minutes."

pub fn event(happened: Event, is_dog_full: Bool = false) -> Text {
  match happened {
    :rolled(who, from, to) if from == to => "{who.title} shuffles over."
    :rolled(who, _, to) if who is :dog => "{who.title} tries {to.title}."
    :rolled(who, _, to) => "{who.title} rolls into {to.title}."
    :upset(who, what) => upset(who, what)
    :began_absence(who, :errand(_, _)) if is_dog_full => "{who.title} gets up."
    :began_absence(who, :errand(_, _)) => "{who.title} gets up. Noodle opens one eye."
    :began_absence(who, :waiting) => "{who.title} can't get back in!"
    :began_absence(who, :sofa) => "{who.title} gives up, and goes to the sofa."
    :came_back(who) => "{who.title} climbs back in."
    :noise(noise) => noise.title
    :ate_biscuit => "Noodle eats the biscuit."
  }
}

pub table absence(why: Absence) -> Str {
  :errand(chore, _) => chore.doing
  :waiting          => "no room to get in!"
  :sofa             => "on the sofa"
}

fn upset(who: Sleeper, what: Upset) -> Text {
  match what {
    :loosened(thing) => "{who.title} untucks the {thing.title}."
    :dragged(thing) if who is :dog => "{who.title} hogs the {thing.title}."
    :dragged(thing) => "{who.title} shrugs the {thing.title} aside."
    :kicked_off(:biscuit) => "{who.title} knocks the biscuit off the bed."
    :kicked_off(thing) => "{who.title} kicks the {thing.title} off the bed."
  }
}

pub fn notice(what: Notice) -> Text {
  match what {
    :placed(thing) if thing.kind is :blanket => "You tuck in the {thing.title}."
    :placed(:biscuit) => "You put down a biscuit."
    :placed(thing) => "You put down the {thing.title}."
    :refilled => "You refill the hot water bottle."
    :called(who) => "You call {who.title} back to bed."
    :refused(reason) => refusal(reason)
    :call_refused(who, :not_on_sofa) => "{who.title} isn't on the sofa."
    :call_refused(who, :called_before) => "{who.title} isn't falling for that again."
    :nothing_picked => "First pick something, with 1 to 7."
  }
}

fn refusal(reason: Refusal) -> Text {
  match reason {
    :body_in_the_way(who) => "{who.title} is in the way."
    :thing_in_the_way(thing) => "The {thing.title} is in the way."
    :dog_on_bottle => "Noodle is lying on the bottle, and is not giving it back."
    :tin_empty => "The biscuit tin is empty."
  }
}
