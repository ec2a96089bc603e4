// Where one material ends and the next begins. Each cell gets a share, the picture blends those
// between the cells' centers, and an edge is where the blend passes a half. A blur makes curves
// smooth but loses whatever is thin, so each cell's share is then held to its own side of a half.
import shading { Vec2, clamp, vec2 }
import ../mold { Material }
import ../samples { Sample, read_at }
import ./blurring { weight }
import ./thin { form_of, ring }

// A cell's share of its own side is at most this at an edge, and just this if it's one cell thick.
// So a thin wall or strip pulls as hard as what's beside it, and keeps its true width.
pub const edge_share: F32 = 0.74

// This only just keeps a cell on its own side. A curve would turn ragged if the corners of its
// steps were held any harder.
const step_share: F32 = 0.52

// This keeps the edge a quarter of a cell from the middle, even if the next has `edge_share`.
const body_share: F32 = 0.59

// How much of the neighborhood is metal.
pub inline fn metal_share(cells: [F32], point: Vec2) -> F32 {
  if is_pinch(cells, point) { 0 } else { share(cells, point, it => it.is_metal(), _ => true) }
}

// How much of the metal nearby is this material, or how much of the rest if it isn't a metal.
pub inline fn material_share(cells: [F32], point: Vec2, material: Material) -> F32 {
  is_metal = material is :feeder | :casting
  share(cells, point, it => it.is_of(material), it => it.is_metal() == is_metal)
}

// Of the nearby cells for which `counts` is true, the share for which `is_in` is.
inline fn share(
  cells: [F32],
  point: Vec2,
  is_in: pure fn(Sample) -> Bool,
  counts: pure fn(Sample) -> Bool,
) -> F32 {
  own = read_at(cells, point)

  // A cell that doesn't count follows just the nearest that do, so as not to tint them.
  radius: F32 = if counts(own) { 1.4 } else { 0.5 }
  var inside: F32 = 0, total: F32 = 1e-9, most: F32 = 1
  for dy in -2..=2 {
    for dx in -2..=2 {
      offset = vec2(F32(dx), F32(dy))
      near = read_at(cells, point + offset)
      if not counts(near) { continue }
      total += weight(offset, radius)
      if is_in(near) { inside += weight(offset, radius) }
      if dx * dx + dy * dy == 1 and is_in(near) != is_in(own) { most = edge_share }
    }
  }

  if not counts(own) { return inside / total }
  least = match form_of(cells, point, is_in) {
    :one_cell_thick => edge_share
    :corner_of_step => step_share
    :body => body_share
  }

  if is_in(own) {
    clamp(inside / total, least, most)
  } else {
    1 - clamp(1 - inside / total, least, most)
  }
}

// Whether the cell is part of a wall that parts two cells of metal where they meet at a corner.
// Liquid can't pass there, so the wall has to pull harder than the metal does.
inline fn is_pinch(cells: [F32], point: Vec2) -> Bool {
  var is_found = false
  for k in 0..4 {
    (side, corner, next) = (ring[2 * k], ring[2 * k + 1], ring[(2 * k + 2) % 8])
    is_found = is_found
      or (read_at(cells, point + side).is_metal()
        and read_at(cells, point + next).is_metal()
        and not read_at(cells, point + corner).is_metal())
  }

  is_found and not read_at(cells, point).is_metal()
}
