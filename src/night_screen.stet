// Draws the night: the bed, how everyone is sleeping, and what has just happened.
import extra/tui { Frame, Run, Style }
import ./app { App }
import ./bedding { Bedding, Thing }
import ./looks { Look, Outline, bed_columns, bed_rows }
import ./news
import ./night { Night }
import ./palette { dim, warning }
import ./picture
import ./poses { Sleeper }
import ./sketch
import ./sleep { Stage }
import ./words

const panel_column = bed_columns + 4
const things_row = 15
const tin_column = bed_columns - 16
const news_row = bed_rows + 3

// The rows kept under a name: for the pose, the complaints, the sofa warning and an errand's. A
// second errand's can push the next sleeper down, and there's one spare row for that.
const detail_rows = 4

pub fn draw(edit frame: Frame, state: App, look: Look) {
  draw_heading(edit frame, state)
  draw_bedstead(edit frame)
  draw_bed(edit frame, state, look)
  draw_sleepers(edit frame, state.night)
  for index, thing in Thing.all.filter(each => each is not :biscuit) {
    draw_label(edit frame, panel_column, things_row + index, state, thing)
    frame.put_row(panel_column + 21, things_row + index, [
      condition(state.night.bed.bedding, thing),
    ])
  }

  draw_tin(edit frame, state)
  for index, line in news.lines(state, frame.columns) { frame.put_row(0, news_row + index, line) }
}

fn draw_heading(edit frame: Frame, state: App) {
  frame.put(0, 0, "Night {state.diary.nights_slept + 1}", Style { bold: true })
  frame.append(", {state.night.bed.weather.title}", dim)

  frame.put(panel_column, 0, words.clock(state.night.turn), Style { bold: true })
  passed = state.night.turn / 3
  frame.append(" {"━".repeat(passed)}☾", Style { color: :yellow })
  frame.append("─".repeat(night.turn_count / 3 - passed), dim)
  if state.is_playing {
    frame.append(if state.is_clock_running() { " playing" } else { " paused" }, dim)
  }
}

fn draw_bedstead(edit frame: Frame) {
  wood = palette.wood.style()
  frame.put(0, 1, "█".repeat(bed_columns + 2), wood)
  for row in 2..2 + bed_rows { frame.put(0, row, "█{" ".repeat(bed_columns)}█", wood) }
  frame.put(0, 2 + bed_rows, "▀".repeat(bed_columns + 2), wood)
}

fn draw_bed(edit frame: Frame, state: App, look: Look) {
  frame.put_frame(1, 2, match look {
    :painted => picture.draw(state.night, outline(state))
    :painted_flat => picture.draw_flat(state.night, outline(state))
    :lettered => sketch.draw(state.night, outline(state))
  })
}

fn outline(state: App) -> Outline? {
  hand = try state.hand
  bed = state.night.bed
  fits = bed.bedding.refusal(hand.thing, hand.placement, bed.bodies) is none
  Outline { area: hand.placement.area(hand.thing.kind), fits }
}

table snore(stage: Stage) -> Str {
  :awake => ""
  :light => "z"
  :sound => "zZ"
  :deep  => "zZZ"
}

fn draw_sleepers(edit frame: Frame, tonight: Night) {
  var row = 1
  for who in Sleeper.all {
    draw_name_row(edit frame, row, tonight, who)
    details = pose_and_complaints(tonight, who) + warnings(tonight, who)
    for index, detail in details { frame.put_row(panel_column + 2, row + 1 + index, [detail]) }
    if who is :dog {
      draw_sleeping_it_off(edit frame, row + 1 + details.size, tonight)
    }

    row += 1 + max(details.size, detail_rows)
  }
}

// This takes the spare row, or goes at the foot of the bed if a second errand's warning has that.
fn draw_sleeping_it_off(edit frame: Frame, row: Int, tonight: Night) {
  if tonight.turns_full() == 0 { return }
  until = min(tonight.turn + tonight.turns_full(), night.turn_count)
  (x, y) = if row < things_row { (panel_column + 2, row) } else { (2, 2 + bed_rows) }
  frame.put(x, y, "sleeping it off until {words.clock(until)}", palette.fabric(:biscuit).style())
}

fn draw_name_row(edit frame: Frame, row: Int, tonight: Night, who: Sleeper) {
  stage = tonight.stage(who)
  frame.put(panel_column, row, who.title.pad_end(8), Style {
    ..palette.coat(who).style(),
    bold: true,
  })

  if tonight.absence(who) is some(why) { return frame.append(words.absence(why), warning) }
  frame.append("{stage.title} ", if stage is :awake { warning } else { Style {} })
  frame.append(snore(stage), palette.coat(who).style())
}

fn pose_and_complaints(tonight: Night, who: Sleeper) -> List<Run> {
  posture = tonight.posture(who) else return []
  pose = Run { text: posture.pose.title, style: dim }
  complaints = words.complaints(who, tonight.feeling(who) else panic("they're in bed"))
  if complaints.is_empty() {
    [pose, Run { text: "comfortable", style: Style { color: :green } }]
  } else {
    [pose, Run { text: complaints.join(", "), style: warning }]
  }
}

fn warnings(tonight: Night, who: Sleeper) -> List<Run> {
  var found = List<Run>()
  if tonight.is_losing_patience(who) {
    found.push(Run { text: "is eyeing the sofa", style: Style { color: :red, bold: true } })
  }

  for chore in tonight.coming_chores(who) {
    found.push(Run { text: chore.wish, style: Style { color: :cyan } })
  }

  found
}

fn draw_label(edit frame: Frame, column: Int, row: Int, state: App, thing: Thing) {
  is_picked = state.hand?.thing == thing
  frame.put(column, row, "{Int(thing) + 1} ", Style { bold: true })
  frame.append("■ ", palette.fabric(thing).style())
  frame.append(thing.title, Style { reverse: is_picked })
}

// The panel has no row left for the tin, so it goes above the bed.
fn draw_tin(edit frame: Frame, state: App) {
  draw_label(edit frame, tin_column, 0, state, :biscuit)
  frame.append(" tin: {state.night.bed.bedding.biscuits.in_tin}", Style {})
}

fn condition(covers: Bedding, thing: Thing) -> Run {
  if covers.placement(thing) is none { return Run { text: "on floor", style: warning } }
  match thing.kind {
    :blanket if covers.tuck(thing) == 0 => Run { text: "loose", style: warning }
    :blanket => gauge("tucked", covers.tuck(thing), bedding.full_tuck)
    :bottle if covers.bottle_heat == 0 => Run { text: "gone cold", style: warning }
    :bottle => gauge("warm", covers.bottle_heat, bedding.full_bottle)
    :pillow | :biscuit => Run { text: "on bed", style: dim }
  }
}

fn gauge(title: Str, amount: Int, full: Int) -> Run {
  dots = (4 * amount).ceil_div(full)
  Run { text: "{title.pad_end(7)}{"●".repeat(dots)}{"·".repeat(4 - dots)}", style: dim }
}
