import colors { ColorSupport }
import ./app
import ./night_screen
import ./plan
import ./testing/hues { BedColors, Hue }
import ./testing/places { Column, Row, at }
import ./testing/screens { letters_at }

fn painted(posture: Posture) -> List<Cell> {
  var picture = Picture { pixels: List.filled(width * height, palette.sheet) }
  picture.paint_body(posture)
  pixels_of(grid.bed)
    .cells()
    .filter(pixel => picture.pixels[pixel.y * width + pixel.x] != palette.sheet)
    .map(pixel => Cell { x: pixel.x / scale, y: pixel.y / scale })
}

test "a body is painted on exactly the cells that it covers" {
  posture = Posture {
    pose: each(poses.Pose.all),
    facing: each(poses.Facing.all),
    head: Cell { x: 5, y: 4 },
  }

  expect Set.of(painted(posture)) == Set.of(posture.cells().filter(cell => cell.is_on_bed()))
}

test "at lights out the couple's eyes are open, and the dog's are shut" {
  lines = draw(Night.new(plan.Plan { weather: :mild })).text().lines()
  expect lines.size == 18 and lines[1].count("oo") == 2 and lines[15].count("˘˘") == 1
}

test "the picture has every body, pillow and bottle that's on the bed" {
  var tonight = Night.new(plan.Plan { weather: :mild })
  tonight.place(:bottle, at(0, 8))
  (cell, color) = each(
    (Cell { x: 2, y: 0 }, palette.hair(:ada)),
    (Cell { x: 8, y: 0 }, palette.hair(:ben)),
    (Cell { x: 5, y: 7 }, palette.coat(:dog)),
    (Cell { x: 1, y: 0 }, palette.fabric(:white_pillow)),
    (Cell { x: 0, y: 8 }, palette.fabric(:bottle)),
  )

  row = draw(tonight).runs()[2 * cell.y]
  styles = row.flat_map(run => List.filled(run.text.char_count(), run.style))
  expect styles[4 * cell.x + 1].background == color.color()
}

test "a biscuit is painted in its own color, even under both blankets" {
  var tonight = Night.new(plan.Plan { weather: :mild })
  placement = at(5, 3)
  tonight.place(:biscuit, placement)
  for blanket in Thing.all[..each(0, 1, 2)] { tonight.place(blanket, placement) }
  styles = draw(tonight).runs()[6].flat_map(run => List.filled(run.text.char_count(), run.style))
  expect styles[20..24].all(style => style.background == palette.fabric(:biscuit).color())
}

test "a biscuit doesn't show between the paws of a dog that's lying on it" {
  tonight = night.with_dog_on_biscuit()
  expect tonight.bed.bedding.biscuit() is some(cell) and tonight.bed.bodies.covers(:dog, cell)
  color = palette.fabric(:biscuit).color()
  for row in draw(tonight).runs() {
    expect row.all(run => run.style.color != color and run.style.background != color)
  }
}

type TurnBeforeMorning = Int where 0 <= it < night.turn_count

// A moment of a night, and where I try to put each thing then.
data Scene { seed: u32, turn: TurnBeforeMorning, places: [(Column, Row, Bool); 7] }

fn Scene.night(self) -> Night {
  var tonight = Night.new(plan.Plan.draw(@seed, 1))
  for _ in 0..@turn { tonight.pass_turn() }
  for thing in Thing.all {
    (x, y, is_turned) = @places[Int(thing)]
    tonight.place(thing, at(x, y, is_turned)) catch _ {}
  }

  tonight
}

// What's left of a screen once it has been sent to this kind of terminal.
fn sent_to(terminal: ColorSupport, screen: Frame) -> Frame {
  var display = tui.Display.new(tui.Modes { palette: terminal }), pane = tui.Pane.new(80, 24, 0)
  _ = pane.push(display.draw(screen))
  pane.frame(0)
}

fn shown_on(terminal: ColorSupport, tonight: Night) -> Frame {
  var screen = Frame.new((80, 24))
  night_screen.draw(edit screen, app.with_night(tonight), looks.look_for(terminal))
  sent_to(terminal, screen)
}

// The cells that have nothing on them, or only blankets.
data Surfaces { warm: List<Cell>, cold: List<Cell>, blanket: List<Cell> }

fn Surfaces.new(tonight: Night) -> Surfaces {
  (covers, letters) = (tonight.bed.bedding, shown_on(:no_color, tonight).text())
  clear = grid.bed_cells.filter(cell => {
    tonight.bed.bodies.occupant(cell) is none
      and Thing.all.all(thing => thing.kind is :blanket or not covers.covers(thing, cell))
  })

  bare = clear.filter(cell => covers.count_at(:blanket, cell) == 0)
  Surfaces {
    warm: bare.filter(cell => letters_at(letters, cell).has('~')),
    cold: bare.filter(cell => tonight.bed.mattress.glow(cell, covers) == 0),
    blanket: clear.filter(cell => not bare.has(cell)),
  }
}

fn are_alike(one: tui.Color, other: tui.Color) -> Bool {
  [0, 1, 2].all(at => (hues.channels(one)[at] - hues.channels(other)[at]).abs() < 16)
}

fn colors_in(bed: BedColors, cells: [Cell]) -> List<tui.Color> {
  Set.of(cells.flat_map(cell => copy bed.at(cell))).keys()
}

test "on every terminal, warm bare mattress is unlike cold mattress and unlike a blanket" (
  scene: Scene,
) {
  tonight = scene.night()
  surfaces = Surfaces.new(tonight)
  others = surfaces.cold + surfaces.blanket
  for terminal in ColorSupport.all {
    screen = shown_on(terminal, tonight)
    if terminal is :ansi256 | :true_color {
      bed = BedColors.new(screen)
      theirs = colors_in(bed, others)
      for warm in colors_in(bed, surfaces.warm) {
        expect not theirs.any(other => are_alike(warm, other))
      }
    } else {
      letters = screen.text()
      theirs = others.map(cell => letters_at(letters, cell))
      for cell in surfaces.warm { expect not theirs.has(letters_at(letters, cell)) }
    }
  }
}

test "with 256 colors, bare mattress is orange where the letters have ~~, and not where it's cold" (
  scene: Scene,
) {
  tonight = scene.night()
  (bed, surfaces) = (BedColors.new(shown_on(:ansi256, tonight)), Surfaces.new(tonight))
  expect surfaces.warm.all(cell => bed.is_all(cell, :orange))
  expect surfaces.cold.all(cell => bed.is_all(cell, :grey))
}

// No sleeper has this color, and it's one of the 256.
const backdrop = Rgb { red: 255, green: 0, blue: 255 }

fn sleepers_alone(tonight: Night) -> Frame {
  var picture = Picture { pixels: List.filled(width * height, backdrop) }
  picture.paint_bodies(tonight)
  var bed = picture.frame(), screen = Frame.new((80, 24))
  for who in Sleeper.all { draw_eyes(edit bed, tonight, who) }
  screen.put_frame(1, 2, bed)
  screen
}

test "with 256 colors, a blanket is red or blue all over, and sleepers keep their hues under it" (
  scene: Scene,
) {
  tonight = scene.night()
  covers = tonight.bed.bedding
  bed = BedColors.new(shown_on(:ansi256, tonight))
  alone = BedColors.new(sent_to(:ansi256, sleepers_alone(tonight)))
  for cell in grid.bed_cells {
    if covers.count_at(:blanket, cell) == 0 { continue }
    for at, color in bed.at(cell) {
      (seen, own) = (hues.hue(color), alone.at(cell)[at])
      if are_alike(own, backdrop.color()) {
        expect thing_with(seen) is some(thing) and covers.covers(thing, cell)
      } else {
        expect seen == hues.hue(own)
      }
    }
  }
}

table thing_with(hue: Hue) -> Thing? {
  :red    => :red_blanket
  :blue   => :blue_blanket
  :yellow => :biscuit
  else    => none
}

test "with 256 colors, a blanket doesn't hide a pillow, the bottle or the other blanket" {
  (thing, x) = each((Thing.green_pillow, 0), (Thing.bottle, 10), (Thing.red_blanket, 10))
  cell = Cell { x, y: 4 }
  var tonight = Night.new(plan.Plan { weather: :mild })
  before = BedColors.new(shown_on(:ansi256, tonight))
  tonight.place(thing, bedding.Placement { middle: cell })
  expect BedColors.new(shown_on(:ansi256, tonight)).at(cell) != before.at(cell)
}
