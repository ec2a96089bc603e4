import ./tests/helpers/sketch

fn sizes(cells: Cells) -> List<Size> { find(cells).map(pocket => pocket.places.size) }

expect sizes(sketch.cells([])) == []
expect sizes(sketch.cells(["#.#", "#.#", "###"])) == [7]

test "liquid doesn't pass through a corner" {
  expect sizes(sketch.cells(["##..", "..##", "..#."])) == [2, 3]
}

test "liquid doesn't wrap around from one edge of the grid to the other" {
  expect sizes(sketch.cells([".".repeat(grid.width - 1) + "#", "#"])) == [1, 1]
}

test "a neck that freezes parts the casting from its feeder" {
  var cells = sketch.cells(["FF.##", "FF###"])
  expect find(cells).map(pocket => pocket.has_feeder(cells)) == [true]

  while cells[sketch.at(2, 1)].is_wet() { cells[sketch.at(2, 1)].starve() }
  expect find(cells).map(pocket => pocket.has_feeder(cells)) == [true, false]
}
