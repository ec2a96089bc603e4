import ../mold { Mold }
import ../shapes { Shape, box }
import ../tests/helpers/drawings { samples_of }

// Which of the cells from 20 to 24 across are thin, in this row.
fn thin_columns(castings: [Shape], row: F32) -> List<Int> {
  var mold = Mold()
  for it in castings { mold.paint(it, :casting) }
  cells = samples_of(mold)
  [20, 21, 22, 23, 24].filter(x => {
    point = vec2(F32(x), row) + 0.5
    is_thin(cells, point, metal_around(cells, point))
  })
}

test "a strip or a wall is thin if it's a cell or two thick, and along its middle if it's three" {
  (right, expected): (F32, List<Int>) = each((21, [20]), (22, [20, 21]), (23, [21]), (24, []))
  expect thin_columns([box(20, 10, right, 50)], 30) == expected
  expect thin_columns([box(5, 10, 20, 50), box(right, 10, 40, 50)], 30) == expected
}

test "neither the edge of a block nor its corner is thin" {
  expect thin_columns([box(22, 10, 50, 50)], each(30, 10)) == []
}

test "bars that are one cell thick are thin, though a wide blur sees only their like" {
  comb = List.filled_by(10, k => box(F32(12 + 2 * k), 10, F32(13 + 2 * k), 50))
  expect thin_columns(comb, 30) == [20, 21, 22, 23, 24]
}
