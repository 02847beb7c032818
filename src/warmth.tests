import ./bedding { Placement }
import ./testing/places { at }

const bens_chest = Cell { x: 8, y: 1 }

test "a place stays warm for a while after it's left" {
  var sleepers = Bodies.at_bedtime(), mattress = Mattress.under(sleepers)
  covers = Bedding.at_bedtime()
  expect mattress.warmth(bens_chest, covers, :mild) == 26 + 40 + 30

  sleepers.get_up(:ben)
  for _ in 0..3 { mattress.settle(sleepers, covers) }
  expect mattress.warmth(bens_chest, covers, :mild) == 26 + 31 + 30
  for _ in 0..11 { mattress.settle(sleepers, covers) }
  expect mattress.warmth(bens_chest, covers, :mild) == 26 + 30
}

test "a body warms a cold place, up to its own heat" {
  var mattress = Mattress.under(Bodies.empty())
  for expected in [10, 20, 30, 40, 40] {
    mattress.settle(Bodies.at_bedtime(), Bedding.at_bedtime())
    expect mattress.heat[bens_chest.index()] == expected
  }
}

test "the bottle warms two cells around it" {
  var covers = Bedding.at_bedtime()
  covers.place(:bottle, at(0, 8), Bodies.empty())
  mattress = Mattress.under(Bodies.empty())
  expect [0, 1, 2, 3].map(x => mattress.warmth(Cell { x, y: 8 }, covers, :frosty))
    == [72, 52, 32, 12]
}

test "a body half warms the cells beside it" {
  mattress = Mattress.under(Bodies.at_bedtime())
  expect [7, 6, 5].map(x => mattress.heat[Cell { x, y: 1 }.index()]) == [40, 20, 0]
}
