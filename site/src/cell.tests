test "a cell that's fed for every layer freezes with no cavity" {
  var cell = Cell.poured(:casting)
  while cell.can_grow() { cell.grow() }
  expect (cell.liquid, cell.solid, cell.cavity) == (0, 512, 0)
}

test "a cell that's never fed ends a sixteenth empty" {
  var cell = Cell.poured(:casting)
  while cell.is_wet() { cell.starve() }
  expect (cell.solid, cell.cavity) == (480, room / 16)
}

test "a cell that gives up all of its liquid is all cavity" {
  var cell = Cell.poured(:feeder)
  while cell.is_wet() { cell.give_drop() }
  expect (cell.solid, cell.cavity) == (0, room)
}

expect not Cell.poured(:outside).is_wet()
