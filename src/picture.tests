import ./plan

fn painted(posture: Posture) -> List<Cell> {
  var picture = Picture { pixels: List.filled(width * height, palette.sheet) }
  picture.paint_body(posture)
  pixels_of(grid.bed)
    .cells()
    .filter(pixel => picture.pixels[pixel.y * width + pixel.x] != palette.sheet)
    .map(pixel => Cell { x: pixel.x / scale, y: pixel.y / scale })
}

test "a body is painted on exactly the cells that it covers" {
  posture = Posture {
    pose: each(poses.Pose.all),
    facing: each(poses.Facing.all),
    head: Cell { x: 5, y: 4 },
  }

  expect Set.of(painted(posture)) == Set.of(posture.cells().filter(cell => cell.is_on_bed()))
}

test "at lights out the couple's eyes are open, and the dog's are shut" {
  lines = draw(Night.new(plan.Plan { weather: :mild })).text().lines()
  expect lines.size == 18 and lines[1].count("oo") == 2 and lines[15].count("˘˘") == 1
}
