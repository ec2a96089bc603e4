import math
import shading
import ../mold { Mold }
import ../shapes { box, center_of, disk }
import ../tests/helpers/sketch { at }
import ../tests/helpers/drawings { samples_of }

// The share that the GPU blends from the four cells around a point.
fn blended(point: Vec2, share_at: fn(Vec2) -> F32) -> F32 {
  corner = (point - 0.5).map(shading.floor) + 0.5
  along = point - corner
  top = shading.mix(share_at(corner), share_at(corner + vec2(1, 0)), along.x)
  bottom = shading.mix(share_at(corner + vec2(0, 1)), share_at(corner + vec2(1, 1)), along.x)
  shading.mix(top, bottom, along.y)
}

test "whatever lies around a cell, it's on its own side, and metal never joins at a corner" (
  patch: [Material; 36],
) {
  set_time_limit(120s)
  var mold = Mold()
  for k, material in patch {
    (x, y) = (F32(10 + k % 6), F32(10 + k / 6))
    mold.paint(box(x, y, x + 1, y + 1), material)
  }

  cells = samples_of(mold)
  for y in 9..17 {
    for x in 9..17 {
      (own, point) = (mold.materials[at(x, y)], center_of(at(x, y)))
      is_metal = own.part != :outside
      expect (metal_share(cells, point) > 0.5) == is_metal
      for it in [Material.feeder, :insulation, :chill] {
        if (it == :feeder) == is_metal {
          expect (material_share(cells, point, it) > 0.5) == (own == it)
        }
      }

      square = [at(x, y), at(x + 1, y), at(x + 1, y + 1), at(x, y + 1)].map(
        it => mold.materials[it].part != :outside
      )
      if square == [true, false, true, false] or square == [false, true, false, true] {
        expect blended(point + 0.5, it => metal_share(cells, it)) < 0.4
      }
    }
  }
}

// The squares of the cells themselves stray by up to 0.7 mm.
test "a ball's outline stays within a quarter of a millimeter of its circle" {
  (center, radius) = (vec2(96, 72), each(F32(17), 29, 52))
  var mold = Mold()
  mold.paint(disk(center, radius), :casting)
  cells = samples_of(mold)
  for k in 0..720 {
    outward = shading.direction(F32(k) / 720 * math.tau)
    expect blended(center + outward * (radius - 0.25), it => metal_share(cells, it)) > 0.5
    expect blended(center + outward * (radius + 0.25), it => metal_share(cells, it)) < 0.5
  }
}
