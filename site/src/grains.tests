import ./cell { Cell }
import ./tests/helpers/sketch { at }

fn open_liquid() -> Cells { List.filled(cell_count, Cell.poured(:casting)) }

// A grain whose axis is at `angle`, in the middle of liquid that's equally cold everywhere.
// At an undercooling of 20 degrees, its corners travel 20 cells in this time.
fn lone_grain(angle: F32, temperature: F64) -> Grains {
  (cells, temperatures) = (open_liquid(), List.filled(cell_count, temperature))
  var grains = Grains(cells, 1)
  grains.nucleate(at(50, 50), 0.0)
  grains.all[0].axis = direction(angle)
  for _ in 0..333 { grains.grow(cells, temperatures) }
  grains
}

fn reaches(grains: Grains, angle: F32, distance: F32) -> Bool {
  shapes.place_at(vec2(50.5, 50.5) + direction(angle) * distance) is some(place)
    and grains.owners[place] == 0
}

test "a grain grows farthest along its own axes, whichever way they lie on the grid" {
  angle: F32 = each(0.0, 0.3, 0.785, 1.2)
  grains = lone_grain(angle, liquidus - 20.0)
  for quarter in 0..4 {
    axis = angle + F32(quarter) * tau / 4
    expect reaches(grains, axis, 16) and not reaches(grains, axis, 22)
    expect not reaches(grains, axis + tau / 8, 16)
  }
}

test "a grain doesn't grow in liquid that's too hot" {
  expect lone_grain(0, liquidus + 20.0).owners.count(owner => owner is not none) == 1
}

test "a little undercooling starts grains on the walls, and nowhere else" {
  row = "." + "#".repeat(10)
  cells = sketch.cells([".", row, row, row, row, row])
  var grains = Grains(cells, 1)
  for place, cell in cells {
    if cell.is_wet() { grains.nucleate(place, liquidus - 5.0) }
  }

  expect grains.all.size > 8
  expect not grains.all.any(it => 2 < it.origin.x < 10 and 2 < it.origin.y < 5)
}
