// Draws the night: the bed, how everyone is sleeping, and what has just happened.
import extra/tui { Frame, Run, Style }
import ./app { App }
import ./bedding { Bedding, Thing }
import ./looks { Look, Outline, bed_columns, bed_rows }
import ./news
import ./night { Night }
import ./palette { bold, dim, warning }
import ./picture
import ./poses { Sleeper }
import ./sketch
import ./sleep { Stage }
import ./words

const panel_column = bed_columns + 4
const things_row = 15
const footboard_row = 2 + bed_rows
const news_row = footboard_row + 1

// The rows kept under a name: for the pose, the complaints, the sofa warning and an errand's. A
// second errand's can push the next sleeper down, and there's one spare row for that.
const detail_rows = 4

pub fn draw(edit frame: Frame, state: App, look: Look) {
  draw_heading(edit frame, state)
  draw_bedstead(edit frame)
  draw_bed(edit frame, state, look)
  free_row = draw_sleepers(edit frame, state.night)
  draw_sleeping_it_off(edit frame, free_row, state.night)
  for thing in Thing.all { draw_thing(edit frame, state, thing) }
  for index, line in news.lines(state, frame.columns) { frame.put_row(0, news_row + index, line) }
}

fn draw_heading(edit frame: Frame, state: App) {
  frame.put(0, 0, "Night {state.diary.nights_slept + 1}", bold)
  frame.append(", {state.night.bed.weather.title}", dim)

  frame.put(panel_column, 0, words.clock(state.night.turn), bold)
  passed = state.night.turn / 3
  frame.append(" {"━".repeat(passed)}☾", Style { color: :yellow })
  frame.append("─".repeat(night.turn_count / 3 - passed), dim)
  match state.clock_setting() {
    :stopped => {}
    :playing => frame.append(" playing", dim)
    :paused => frame.append(" paused", dim)
  }
}

fn draw_bedstead(edit frame: Frame) {
  wood = palette.wood.style()
  frame.put(0, 1, "█".repeat(bed_columns + 2), wood)
  for row in 2..footboard_row { frame.put(0, row, "█{" ".repeat(bed_columns)}█", wood) }
  frame.put(0, footboard_row, "▀".repeat(bed_columns + 2), wood)
}

fn draw_bed(edit frame: Frame, state: App, look: Look) {
  frame.put_frame(1, 2, match look {
    :painted => picture.draw(state.night, outline(state))
    :painted_flat => picture.draw_flat(state.night, outline(state))
    :lettered => sketch.draw(state.night, outline(state))
  })
}

fn outline(state: App) -> Outline? {
  hand = try state.hand
  bed = state.night.bed
  fits = bed.bedding.refusal(hand.thing, hand.placement, bed.bodies) is none
  Outline { area: hand.placement.area(hand.thing.kind), fits }
}

table snore(stage: Stage) -> Str {
  :awake => ""
  :light => "z"
  :sound => "zZ"
  :deep  => "zZZ"
}

// Returns the row below the last one that it drew on.
fn draw_sleepers(edit frame: Frame, tonight: Night) -> Int {
  var row = 1, free_row = row
  for who in Sleeper.all {
    draw_name_row(edit frame, row, tonight, who)
    details = pose_and_complaints(tonight, who) + warnings(tonight, who)
    for index, detail in details { frame.put_row(panel_column + 2, row + 1 + index, [detail]) }
    free_row = row + 1 + details.size
    row += 1 + max(details.size, detail_rows)
  }

  free_row
}

fn draw_name_row(edit frame: Frame, row: Int, tonight: Night, who: Sleeper) {
  stage = tonight.stage(who)
  frame.put(panel_column, row, who.title.pad_end(8), Style {
    ..palette.coat(who).style(),
    bold: true,
  })

  if tonight.absence(who) is some(why) { return frame.append(words.absence(why), warning) }
  frame.append("{stage.title} ", if stage is :awake { warning } else { Style {} })
  frame.append(snore(stage), palette.coat(who).style())
}

fn pose_and_complaints(tonight: Night, who: Sleeper) -> List<Run> {
  posture = tonight.posture(who) else return []
  pose = Run { text: posture.pose.title, style: dim }
  complaints = words.complaints(who, tonight.feeling(who) else panic("they're in bed"))
  if complaints.is_empty() {
    [pose, Run { text: "comfortable", style: Style { color: :green } }]
  } else {
    [pose, Run { text: complaints.join(", "), style: warning }]
  }
}

fn warnings(tonight: Night, who: Sleeper) -> List<Run> {
  var found = List<Run>()
  if tonight.is_losing_patience(who) {
    found.push(Run { text: "is eyeing the sofa", style: Style { color: :red, bold: true } })
  }

  for chore in tonight.coming_chores(who) {
    found.push(Run { text: chore.wish, style: Style { color: :cyan } })
  }

  found
}

// This goes under the dog's details, or on the footboard if a second errand's warning has taken the
// panel's spare row.
fn draw_sleeping_it_off(edit frame: Frame, free_row: Int, tonight: Night) {
  if tonight.turns_full() == 0 { return }
  until = min(tonight.turn + tonight.turns_full(), night.turn_count)
  (x, y) = if free_row < things_row { (panel_column + 2, free_row) } else { (2, footboard_row) }
  frame.put(x, y, "sleeping it off until {words.clock(until)}", palette.fabric(:biscuit).style())
}

// Where a thing's label goes. Its condition starts `width` columns further on.
data Slot { column: Int, row: Int, width: Int }

// The panel has no row left for the biscuit tin, so that goes above the bed.
table slot_for(thing: Thing) -> Slot {
  :biscuit => Slot { column: bed_columns - 16, row: 0, width: 12 }
  else     => Slot { column: panel_column, row: things_row + Int(thing), width: 21 }
}

fn draw_thing(edit frame: Frame, state: App, thing: Thing) {
  slot = slot_for(thing)
  is_picked = state.hand?.thing == thing
  frame.put(slot.column, slot.row, "{Int(thing) + 1} ", bold)
  frame.append("■ ", palette.fabric(thing).style())
  frame.append(thing.title, Style { reverse: is_picked })
  frame.put_row(slot.column + slot.width, slot.row, [condition(state.night.bed.bedding, thing)])
}

fn condition(covers: Bedding, thing: Thing) -> Run {
  match thing.kind {
    :biscuit => Run { text: "tin: {covers.biscuits.in_tin}" }
    _ if covers.placement(thing) is none => Run { text: "on floor", style: warning }
    :blanket if covers.tuck(thing) == 0 => Run { text: "loose", style: warning }
    :blanket => gauge("tucked", covers.tuck(thing), bedding.full_tuck)
    :bottle if covers.bottle_heat == 0 => Run { text: "gone cold", style: warning }
    :bottle => gauge("warm", covers.bottle_heat, bedding.full_bottle)
    :pillow => Run { text: "on bed", style: dim }
  }
}

fn gauge(title: Str, amount: Int, full: Int) -> Run {
  dots = (4 * amount).ceil_div(full)
  Run { text: "{title.pad_end(7)}{"●".repeat(dots)}{"·".repeat(4 - dots)}", style: dim }
}
