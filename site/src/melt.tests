import ./cell { room }
import ./tests/helpers/sketch { at }

const depth_by_row = List.filled_by(cell_count, k => F64(grid.row(k)))

fn freeze_solid(edit melt: Melt, places: [Place]) {
  var due: Region = List.filled(cell_count, false)
  for place in places { due[place] = true }
  while places.any(place => melt.cells[place].is_wet()) { melt.freeze(due, depth_by_row) }
}

fn cavity_in(melt: Melt, places: [Place]) -> Int { places.sum(place => melt.cells[place].cavity) }

test "a casting that freezes toward its feeder is sound" {
  var melt = Melt.pour(sketch.parts(["F", "F", "#", "#"]))
  freeze_solid(edit melt, [at(0, 3)])
  freeze_solid(edit melt, [at(0, 2)])
  expect cavity_in(melt, [at(0, 1), at(0, 2), at(0, 3)]) == 0
  expect cavity_in(melt, [at(0, 0)]) == 2 * 512
}

test "a pocket that's cut off keeps its own shrinkage, at its top" {
  var melt = Melt.pour(sketch.parts(["F", "#", "#", "#"]))
  freeze_solid(edit melt, [at(0, 1)])
  feeder = copy melt.cells[at(0, 0)]
  freeze_solid(edit melt, [at(0, 3)])
  freeze_solid(edit melt, [at(0, 2)])
  expect melt.cells[at(0, 0)] == feeder
  expect cavity_in(melt, [at(0, 2)]) == 2 * room / 16
  expect cavity_in(melt, [at(0, 1), at(0, 3)]) == 0
}

test "a feeder gives before the casting does, even if it's lower" {
  var melt = Melt.pour(sketch.parts(["#.", "#F", "#."]))
  freeze_solid(edit melt, [at(0, 2)])
  expect cavity_in(melt, [at(1, 1)]) == 512
}

test "a feeder that's too small runs dry, and the casting makes up the rest" {
  var melt = Melt.pour(sketch.parts(["F", "#", "#".repeat(20)]))
  freeze_solid(edit melt, List.filled_by(20, x => at(x, 2)))
  expect cavity_in(melt, [at(0, 0)]) == room
  expect cavity_in(melt, [at(0, 1)]) == 20 * 512 - room
}

test "an empty mold has nothing to freeze" {
  var melt = Melt.pour(sketch.parts([]))
  melt.freeze(List.filled(cell_count, true), depth_by_row)
  expect melt.poured == 0 and melt.pockets.is_empty()
}
