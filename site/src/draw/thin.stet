// What's thin: metal, or a wall in it, that's only a cell or two thick. A blur would lose it, so
// the picture makes it stand out, and the outline holds what's one cell thick to its width.
import shading { Vec2, vec2 }
import ../samples { Sample, read_at }
import ./blurring { blur, flag, metal_in }

// `metal` is what `metal_around` gives for this cell, which the caller has at hand.
pub inline fn is_thin(cells: [F32], point: Vec2, metal: F32) -> Bool {
  other_kind = (metal - flag(read_at(cells, point).is_metal())).abs()
  other_kind > outnumbering_share or form_of(cells, point, it => it.is_metal()) == :one_cell_thick
}

// ## By a wide blur

// A cell is outnumbered if more than this much of the blur is of the other kind. That's 0.30 at a
// straight edge and 0.51 at the corner of a block, but 0.60 in a strip that's two cells thick, and
// along the middle of one that's three.
const outnumbering_share: F32 = 0.58

// The share of metal in a blur that takes every other cell, and so reaches four each way.
pub inline fn metal_around(cells: [F32], point: Vec2) -> F32 {
  blur(point, 1.0, near => metal_in(read_at(cells, point + (near - point) * 2))).r
}

// ## By the nearest cells

// The eight cells around one, in order. Those at even positions share a side with it.
pub const ring = [
  vec2(1, 0), vec2(1, 1), vec2(0, 1), vec2(-1, 1), vec2(-1, 0), vec2(-1, -1), vec2(0, -1),
  vec2(1, -1),
]

// What a cell is part of. The wide blur can miss what's one cell thick, if there's more close by.
pub type Form = one_cell_thick | corner_of_step | body

// It's one cell thick if the ring has under three like it, or crosses more than one edge. With just
// four, it's the corner of a step in a curve.
pub inline fn form_of(cells: [F32], point: Vec2, is_in: pure fn(Sample) -> Bool) -> Form {
  own = is_in(read_at(cells, point))
  var alike = 0, crossings = 0, last = is_in(read_at(cells, point + ring[7]))
  for offset in ring {
    near = is_in(read_at(cells, point + offset))
    if near == own { alike += 1 }
    if near != last { crossings += 1 }
    last = near
  }

  if alike < 3 or crossings > 2 {
    :one_cell_thick
  } else if alike == 4 {
    :corner_of_step
  } else {
    :body
  }
}
