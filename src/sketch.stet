// Draws the bed in letters, for a terminal that has too few colors to show the picture.
import extra/tui { Frame, Style }
import ./grid { Cell }
import ./looks { Outline }
import ./night { Night }
import ./palette
import ./poses { Sleeper }

// The two rows of characters that stand for one cell.
data Tile { top: Text, bottom: Text, style: Style }

pub fn draw(night: Night, outline: Outline? = none) -> Frame {
  var frame = Frame.new((looks.bed_columns, looks.bed_rows))
  for cell in grid.bed_cells {
    (column, row) = (cell.x * looks.cell_columns, cell.y * looks.cell_rows)
    tile = match night.bed.bodies.occupant(cell) {
      some(who) => body_tile(night, who, cell)
      none => bedding_tile(night, cell)
    }

    frame.put(column, row, tile.top, tile.style)
    frame.put(column, row + 1, tile.bottom, tile.style)
    if outline is some(marked) and marked.area.has(cell) {
      frame.put(column + 1, row, if marked.fits { "++" } else { "!!" }, Style { reverse: true })
    }
  }

  frame
}

fn body_tile(night: Night, who: Sleeper, cell: Cell) -> Tile {
  letters = who.title.first_bytes(1).repeat(looks.cell_columns)
  is_head = night.posture(who)?.head == cell
  Tile {
    top: letters,
    bottom: if is_head { "({looks.eyes(night.stage(who))})" } else { letters },
    style: Style { ..palette.coat(who).style(), bold: true },
  }
}

fn bedding_tile(night: Night, cell: Cell) -> Tile {
  covers = night.bed.bedding
  if covers.covers(:bottle, cell) { return Tile { top: " __ ", bottom: "[~~]", style: Style {} } }
  if covers.count_at(:pillow, cell) > 0 {
    return Tile { top: "====", bottom: "====", style: Style {} }
  }

  top = weave(covers.covers(:red_blanket, cell), covers.covers(:blue_blanket, cell))
  is_warm = night.bed.mattress.glow(cell, covers) >= palette.warm_from
  if covers.covers(:biscuit, cell) {
    return Tile { top, bottom: if is_warm { "o~~o" } else { "o==o" }, style: Style { bold: true } }
  }

  Tile { top, bottom: if is_warm { " ~~ " } else { "" }, style: Style { dim: true } }
}

table weave(has_red_blanket: Bool, has_blue_blanket: Bool) -> Str {
  false | false => ""
  true  | false => "/ / "
  false | true  => `\ \ `
  true  | true  => "x x "
}
