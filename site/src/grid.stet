// The cross section is a grid of cells, each a millimeter square. Anything that's kept for each
// cell is a list, in rows from the top.

pub const width = 192
pub const height = 144
pub const cell_count = width * height

// A cell's position in such a list.
pub type Place = Int where 0 <= it < cell_count

pub fn column(at: Place) -> Int { at % width }
pub fn row(at: Place) -> Int { at / width }

pub fn place(x: Int, y: Int) -> Place? {
  if 0 <= x < width and 0 <= y < height { y * width + x } else { none }
}

// Two cells touch if they share a side. Liquid can't pass through a corner.
pub spec fn touch(a: Place, b: Place) -> Bool {
  (column(a) - column(b)).abs() + (row(a) - row(b)).abs() == 1
}

// The cells that touch this one. At the grid's edge, the cell itself stands in for a missing one.
pub fn neighbors(at: Place) -> [Place; 4] {
  claim every other in result { other == at or touch(at, other) }
  claim every other: Place {
    if touch(at, other) { result.has(other) }
  }

  [
    if column(at) > 0 { at - 1 } else { at },
    if column(at) < width - 1 { at + 1 } else { at },
    if row(at) > 0 { at - width } else { at },
    if row(at) < height - 1 { at + width } else { at },
  ]
}

expect place(2, 1) == 194 and column(194) == 2 and row(194) == 1
expect place(width, 0) is none and place(0, -1) is none
expect neighbors(194) == [193, 195, 2, 386]
expect neighbors(191) == [190, 191, 191, 383]
