import ./plan { Plan }
import ./testing/places { at }

test "each body is lettered on exactly the cells that it covers, all night" {
  var tonight = Night.new(Plan.draw(1, 1))
  while not tonight.is_over() {
    tonight.pass_turn()
    lines = draw(tonight).text().lines().map(line => line.pad_end(44))
    for cell in grid.bed_cells {
      mark = lines.get(2 * cell.y).map(line => line[4 * cell.x])
      for (who, letter) in [(Sleeper.ada, u8('A')), (:ben, 'B'), (:dog, 'N')] {
        expect (mark == letter) == tonight.bed.bodies.covers(who, cell)
      }
    }
  }
}

test "the outline marks its cells, and says whether the thing fits" {
  tonight = Night.new(Plan { weather: :mild })
  area = grid.Area { corner: Cell { x: -1, y: 8 }, width: 3, height: 1 }
  expect draw(tonight, Outline { area, fits: true }).text().count("++") == 2
  expect draw(tonight, Outline { area, fits: false }).text().count("!!") == 2
}

test "the bedding is lettered where it lies" {
  var tonight = Night.new(Plan { weather: :mild })
  tonight.place(:bottle, at(0, 8))
  (x, y, tile) =
    each((1, 0, "===="), (0, 8, " __ "), (0, 1, "/ / "), (6, 1, `\ \ `), (5, 1, "    "))
  expect draw(tonight).text().lines()[2 * y].pad_end(44)[4 * x..4 * x + 4] == tile
}

test "a biscuit is lettered without hiding a blanket or the warmth" {
  var tonight = Night.new(Plan { weather: :mild })
  (x, y, top, bottom) = each((0, 8, "    ", "o==o"), (0, 6, "/ / ", "o==o"), (6, 1, `\ \ `, "o~~o"))
  tonight.place(:biscuit, at(x, y))
  rows = draw(tonight).text().lines().map(line => line.pad_end(44))
  expect rows[2 * y][4 * x..4 * x + 4] == top and rows[2 * y + 1][4 * x..4 * x + 4] == bottom
}

test "a biscuit isn't lettered while the dog is lying on it" {
  expect not draw(night.with_dog_on_biscuit()).text().contains(each("o==o", "o~~o"))
}
