// Helps tests to write a small mold as text, in which `#` is casting and `F` is feeder.
import /site/src/cell { Cell, Part }
import /site/src/grid { Place }
import /site/src/pockets { Cells }

pub fn at(x: Int, y: Int) -> Place { grid.place(x, y) else panic("that's outside the grid") }

// The sketch goes in the grid's top left corner.
pub fn parts(rows: [Str]) -> List<Part> {
  var all = List.filled(grid.cell_count, Part.outside)
  for y, row in rows {
    for x, letter in row.bytes {
      if letter == '#' { all[at(x, y)] = :casting }
      if letter == 'F' { all[at(x, y)] = :feeder }
    }
  }

  all
}

pub fn cells(rows: [Str]) -> Cells { parts(rows).map(Cell.poured) }
