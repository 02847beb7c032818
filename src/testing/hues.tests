// Helps tests to say what the colors on a terminal look like. It knows nothing of the palette.
import extra/tui { Color, Frame }
import ../grid { Cell }

// `orange` takes in rust, brown and tan.
pub type Hue = grey | red | orange | yellow | green | blue | purple

// The red, green and blue that xterm gives a color. The first 16 depend on the user's theme.
pub fn channels(color: Color) -> [Int; 3] {
  levels = [0, 95, 135, 175, 215, 255]
  match color {
    :rgb(red, green, blue) => [Int(red), Int(green), Int(blue)]
    :numbered(number) if number >= 232 => [8 + 10 * (Int(number) - 232); 3]
    :numbered(number) if number >= 16 => {
      at = Int(number) - 16
      [levels[at / 36], levels[at / 6 % 6], levels[at % 6]]
    }
    else => panic("the bed uses no color of the theme's")
  }
}

pub fn hue(color: Color) -> Hue {
  [red, green, blue] = channels(color)
  high = max(red, max(green, blue))
  spread = high - min(red, min(green, blue))
  if 4 * spread <= high { return :grey }
  degrees = if high == red {
    60 * (green - blue) / spread
  } else if high == green {
    120 + 60 * (blue - red) / spread
  } else {
    240 + 60 * (red - green) / spread
  }

  hue_at(degrees.floor_mod(360))
}

table hue_at(degrees: Int) -> Hue {
  15..=44   => :orange
  45..=59   => :yellow
  60..=194  => :green
  195..=250 => :blue
  251..=339 => :purple
  else      => :red
}

// The colors that a screen of 80 by 24 has in each cell of the bed.
pub type BedColors { cells: List<List<Color>> }

pub fn BedColors.new(screen: Frame) -> BedColors {
  rows =
    screen.runs().map(row => row.flat_map(run => List.filled(run.text.char_count(), run.style)))
  BedColors {
    cells: grid.bed_cells.map(cell => {
      (x, y) = (1 + 4 * cell.x, 2 + 2 * cell.y)
      styles = rows[y][x..x + 4] + rows[y + 1][x..x + 4]
      styles.map(style => style.color) + styles.map(style => style.background)
    }),
  }
}

pub fn BedColors.at(self, cell: Cell) -> [Color] { @cells[cell.index()] }

pub fn BedColors.is_all(self, cell: Cell, wanted: Hue) -> Bool {
  @at(cell).all(color => hue(color) == wanted)
}
