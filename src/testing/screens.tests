// Helps tests to read the text of a screen of 80 by 24.
import ../grid { Cell }
import ../poses { Sleeper }
import ../sleep { Stage }

// The warnings, as the panel words them.
pub const sofa = "is eyeing the sofa"
pub const toast = "is dreaming of toast"
pub const door = "wonders if the door is locked"
pub const thirst = "is getting thirsty"
pub const bathroom = "needs the bathroom"

const panel_column = 48

fn right_of_bed(line: Str) -> Text {
  var rest = "", column = 0
  for mark in line.chars {
    if column >= panel_column { rest.push_char(mark) }
    column += 1
  }

  rest
}

// The lines of the panel from a sleeper's name down to the next name or the list of things, without
// the blank ones.
pub fn panel_of(screen: Str, who: Sleeper) -> List<Text> {
  lines = screen.lines().map(line => right_of_bed(line))
  first = lines.find_where(line => line.starts_with(who.title)) else panic("they're named")
  var end = first + 1
  while lines[end].is_empty() or lines[end].starts_with(" ") { end += 1 }
  lines[first..end].filter(line => not line.is_blank()).map(line => "{line.trim()}")
}

pub fn warnings_of(screen: Str, who: Sleeper) -> List<Text> {
  panel_of(screen, who).filter(line => [sofa, toast, door, thirst, bathroom].has(line))
}

pub fn dogs_sleep(screen: Str) -> Stage? {
  Stage.all.filter(stage => panel_of(screen, :dog)[0].contains(stage.title)).get(0)
}

pub fn shows_time(screen: Str, time: Str) -> Bool { screen.lines()[0].contains(time) }

pub fn shows_tin(screen: Str, count: Int) -> Bool {
  screen.lines()[0].contains("  7 ■ biscuit tin: {count}  ")
}

// The two rows of letters that stand for a cell of the bed.
pub fn letters_at(screen: Str, cell: Cell) -> Text {
  (x, y) = (1 + 4 * cell.x, 2 + 2 * cell.y)
  var letters = ""
  for line in screen.lines()[y..y + 2] {
    for mark in line.pad_end(80).char_list()[x..x + 4] { letters.push_char(mark) }
    letters.add("\n")
  }

  letters
}

pub fn cells_showing(screen: Str, letters: Str) -> List<(Int, Int)> {
  cells = grid.bed_cells.filter(cell => letters_at(screen, cell).contains(letters))
  cells.map(cell => (cell.x, cell.y)).sorted()
}

// The two rows under the bed, as one line.
pub fn news_of(screen: Str) -> Text {
  rows = screen.lines()[21..23].map(line => line.trim())
  rows.filter(row => not row.is_empty()).join(" ")
}

pub fn expect_news(screen: Str, time: Str, beginning: Str) {
  expect shows_time(screen, time)
  expect news_of(screen).starts_with(beginning)
}

// What the morning's chart says of each sleeper's rest.
pub fn rests(screen: Str) -> List<Int> {
  [3, 5, 7].filter_map(row => screen.lines()[row].trim().cut_last(' ').1?.to_int())
}
