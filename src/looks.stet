// The ways that the bed can be drawn, and what they all share. picture.stet paints it, and
// sketch.stet letters it.
import colors { ColorSupport }
import ./grid { Area }
import ./sleep { Stage }

// A `painted` bed mixes warmth and blankets with what's under them. A terminal with 256 colors
// would round those dull mixtures to grey or to another hue, so it gets flat shades that are chosen
// for it.
pub type Look = painted | painted_flat | lettered

pub table look_for(terminal: ColorSupport) -> Look {
  :true_color                    => :painted
  :ansi256                       => :painted_flat
  :ansi16 or :no_color or :plain => :lettered
}

// The characters that one cell takes.
pub const cell_columns = 4
pub const cell_rows = 2

// The characters that the whole bed takes.
pub const bed_columns = grid.columns * cell_columns
pub const bed_rows = grid.rows * cell_rows

// Where the thing in the player's hand would go, and whether it can.
pub data Outline { area: Area, fits: Bool }

pub table eyes(stage: Stage) -> Str {
  :awake          => "oo"
  :light          => "--"
  :sound or :deep => "˘˘"
}
