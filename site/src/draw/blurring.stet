// Blurs over the five by five cells around a point.
import shading { Rgba, Vec2, exp, rgba, transparent, vec2 }
import ../samples { Sample }

// A bell curve.
pub fn weight(offset: Vec2, radius: F32) -> F32 {
  exp(-offset.length_squared() / (2 * radius * radius))
}

pub inline fn blur(point: Vec2, radius: F32, value: pure fn(Vec2) -> Rgba) -> Rgba {
  var sum = transparent, total: F32 = 0
  for dy in -2..=2 {
    for dx in -2..=2 {
      offset = vec2(F32(dx), F32(dy))
      pull = weight(offset, radius)
      sum += value(point + offset) * pull
      total += pull
    }
  }

  sum / total
}

pub fn flag(is_set: Bool) -> F32 {
  if is_set { 1 } else { 0 }
}

pub fn metal_in(cell: Sample) -> Rgba { rgba(flag(cell.is_metal()), 0, 0, 0) }
