// Draws the morning's report: a sleep chart, and maps of the territory gained.
import extra/tui { Frame, Run, Style }
import ./app { App }
import ./grid { Cell }
import ./memory { Fondness }
import ./morning { Report, Territory }
import ./night { Snapshot }
import ./palette { bold, dim }
import ./poses { Sleeper }
import ./sleep { Stage }
import ./words

const chart_column = 8
const chart_row = 2
const map_row = 11
const map_spacing = 27

pub fn draw(edit frame: Frame, state: App, report: Report) {
  verdict = morning.verdict(report.log)
  frame.put(0, 0, "Morning {state.diary.nights_slept}  ", bold)
  frame.append("{"★".repeat(verdict.stars)}{"☆".repeat(3 - verdict.stars)}  ", Style {
    color: :yellow,
  })

  frame.append(verdict.title, bold)

  for index, who in Sleeper.all {
    draw_chart(edit frame, chart_row + 2 * index, report.log, who)
  }

  draw_axis(edit frame, chart_row + 6)

  before = Territory.at_bedtime()
  draw_map(edit frame, 0, "At bedtime", cell => plot(cell, before, before))
  draw_map(edit frame, 1, "Held longest, + gained", cell => plot(cell, before, report.territory))
  draw_map(
    edit frame,
    2,
    "Noodle will remember",
    cell => keepsake(state.diary.memory.fondness(cell)),
  )
  draw_gains(edit frame, map_row + grid.rows + 1, before, report.territory)
  biscuits = "Biscuits: {state.night.biscuits_eaten()} eaten, {state.diary.biscuits} for tonight"
  frame.put(0, map_row + grid.rows + 2, biscuits, Style {})
}

// The top and the bottom of a turn's bar.
table bar(stage: Stage?) -> (Str, Str) {
  none         => (" ", "×")
  some(:awake) => (" ", "▁")
  some(:light) => (" ", "▅")
  some(:sound) => ("▂", "█")
  some(:deep)  => ("▆", "█")
}

fn draw_chart(edit frame: Frame, row: Int, log: [Snapshot], who: Sleeper) {
  style = palette.coat(who).style()
  frame.put(0, row + 1, who.title, Style { ..style, bold: true })
  for turn, snapshot in log {
    (top, bottom) = bar(snapshot.stage(who))
    frame.put(chart_column + turn, row, top, style)
    frame.put(chart_column + turn, row + 1, bottom, style)
  }

  minutes = morning.turns_asleep(log, who) * night.turn_minutes
  frame.append("  {minutes / 60}h{(minutes % 60).zero_pad(2)} asleep, ", Style {})
  frame.append("rest {morning.rest(log, who)}", bold)
}

fn draw_axis(edit frame: Frame, row: Int) {
  for turn in 0..=night.turn_count by 12 {
    frame.put(chart_column + turn - 2, row, words.clock(turn), dim)
  }

  frame.put(chart_column, row + 1, "Taller is deeper. ▁ is awake, and × is out of bed.", dim)
}

// Each cell of a map is two characters wide.
fn draw_map(edit frame: Frame, position: Int, title: Str, mark: fn(Cell) -> Run) {
  column = position * map_spacing
  frame.put(column, map_row, title, bold)
  for cell in grid.bed_cells {
    run = mark(cell)
    frame.put(column + 2 * cell.x, map_row + 1 + cell.y, run.text, run.style)
  }
}

const bare = Run { text: "· ", style: Style { dim: true, background: palette.sheet.color() } }

fn plot(cell: Cell, before: Territory, after: Territory) -> Run {
  who = after.owner(cell) else return bare
  is_gained = before.owner(cell) != who
  color = palette.coat(who).mix(palette.black, if is_gained { 0 } else { 25 })
  Run {
    text: "{who.title.first_bytes(1)}{if is_gained { "+" } else { " " }}",
    style: Style { color: palette.black.color(), background: color.color() },
  }
}

fn keepsake(fondness: Fondness) -> Run {
  if fondness < 10 { return bare }
  background = palette.sheet.mix(palette.ember, fondness).color()
  Run {
    text: if fondness < 30 { "♡ " } else { "♥ " },
    style: Style { color: palette.skin(:dog).color(), background },
  }
}

fn draw_gains(edit frame: Frame, row: Int, before: Territory, after: Territory) {
  for index, who in Sleeper.all {
    gain = after.size(who) - before.size(who)
    frame.put(index * map_spacing, row, who.title, Style {
      ..palette.coat(who).style(),
      bold: true,
    })

    frame.append(" {before.size(who)} → {after.size(who)} cells ", Style {})
    frame.append(if gain < 0 { "({gain})" } else { "(+{gain})" }, bold)
  }
}
