// What the news under the bed tells, and what it drops when there isn't room.
import extra/tui { Run }
import ./app { App }
import ./night { Event, Night }
import ./palette { bold, dim, warning }
import ./words

const rows = 2

// What matters least is told last, as there may not be room for it.
table rank(event: Event) -> Int {
  :ate_biscuit or :upset(_, :kicked_off(:biscuit))     => 0
  :noise(_) or :began_absence(_, _) or :came_back(_)   => 1
  :upset(_, :kicked_off(_)) or :upset(_, :loosened(_)) => 2
  :upset(_, :dragged(_))                               => 3
  :rolled(_, _, _)                                     => 4
}

// Whether the player mustn't miss this.
fn is_vital(event: Event) -> Bool { rank(event) <= 1 }

// What the player has just done, and what happened in the last turn, wrapped to this width.
pub fn lines(state: App, columns: Size) -> List<List<Run>> {
  events = latest_events(state.night)
  story = tell(events, state.night)
  notice = state.notice else return fit(story, columns).lines

  both = fit([Run { text: "{words.notice(notice)} ", style: bold }] + story, columns)
  has_all_vital = both.sentence_count >= 1 + events.count(event => is_vital(event))

  // A job passes a turn, so this is the first sight of its news, and that matters more.
  is_job = notice is :placed(_) | :refilled | :called(_)
  if is_job and not has_all_vital { fit(story, columns).lines } else { both.lines }
}

fn latest_events(tonight: Night) -> List<Event> {
  latest = tonight.events.filter(((turn, _)) => turn + 1 == tonight.turn)
  latest.map(((_, event)) => event).sorted_by(event => rank(event))
}

// Nothing has happened before lights out, so then the news says what to do.
fn tell(events: [Event], tonight: Night) -> List<Run> {
  if tonight.turn == 0 { return [Run { text: words.bedtime }] }
  events.map(event => Run {
    text: "{words.event(event, is_dog_full: tonight.turns_full() > 0)} ",
    style: if event is :rolled(_, _, _) { dim } else { warning },
  })
}

data Excerpt { lines: List<List<Run>>, sentence_count: Size }

// Leaves out sentences from the end until the rest fit.
fn fit(sentences: [Run], columns: Size) -> Excerpt {
  wrapped = tui.wrap(sentences, columns)
  if wrapped.size > rows { return fit(sentences[..sentences.size - 1], columns) }
  Excerpt { lines: wrapped, sentence_count: sentences.size }
}
