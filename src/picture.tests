import ./plan

fn painted(posture: Posture) -> List<Cell> {
  var picture = Picture { pixels: List.filled(width * height, palette.sheet) }
  picture.paint_body(posture)
  pixels_of(grid.bed)
    .cells()
    .filter(pixel => picture.pixels[pixel.y * width + pixel.x] != palette.sheet)
    .map(pixel => Cell { x: pixel.x / scale, y: pixel.y / scale })
}

test "a body is painted on exactly the cells that it covers" {
  posture = Posture {
    pose: each(poses.Pose.all),
    facing: each(poses.Facing.all),
    head: Cell { x: 5, y: 4 },
  }

  expect Set.of(painted(posture)) == Set.of(posture.cells().filter(cell => cell.is_on_bed()))
}

test "at lights out the couple's eyes are open, and the dog's are shut" {
  lines = draw(Night.new(plan.Plan { weather: :mild })).text().lines()
  expect lines.size == 18 and lines[1].count("oo") == 2 and lines[15].count("˘˘") == 1
}

test "the picture has every body, pillow and bottle that's on the bed" {
  var tonight = Night.new(plan.Plan { weather: :mild })
  tonight.place(:bottle, bedding.Placement { middle: Cell { x: 0, y: 8 } })
  (cell, color) = each(
    (Cell { x: 2, y: 0 }, palette.hair(:ada)),
    (Cell { x: 8, y: 0 }, palette.hair(:ben)),
    (Cell { x: 5, y: 7 }, palette.coat(:dog)),
    (Cell { x: 1, y: 0 }, palette.fabric(:white_pillow)),
    (Cell { x: 0, y: 8 }, palette.fabric(:bottle)),
  )

  row = draw(tonight).runs()[2 * cell.y]
  styles = row.flat_map(run => List.filled(run.text.char_count(), run.style))
  expect styles[4 * cell.x + 1].background == color.color()
}

test "a biscuit is painted in its own color, even under both blankets" {
  var tonight = Night.new(plan.Plan { weather: :mild })
  placement = bedding.Placement { middle: Cell { x: 5, y: 3 } }
  tonight.place(:biscuit, placement)
  for blanket in Thing.all[..each(0, 1, 2)] { tonight.place(blanket, placement) }
  styles = draw(tonight).runs()[6].flat_map(run => List.filled(run.text.char_count(), run.style))
  expect styles[20..24].all(style => style.background == palette.fabric(:biscuit).color())
}

test "a biscuit doesn't show between the paws of a dog that's lying on it" {
  tonight = night.with_dog_on_biscuit()
  expect tonight.bed.bedding.biscuit() is some(cell) and tonight.bed.bodies.covers(:dog, cell)
  color = palette.fabric(:biscuit).color()
  for row in draw(tonight).runs() {
    expect row.all(run => run.style.color != color and run.style.background != color)
  }
}
