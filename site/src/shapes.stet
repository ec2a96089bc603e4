// The shapes that a mold is painted with. They're measured in cells, from the grid's top left.
import shading { Vec2, mix, saturate, vec2 }
import ./grid { Place }

pub type Shape =
  // A bar with round ends, whose radius changes evenly along it.
  | taper(from: Vec2, to: Vec2, from_radius: F32, to_radius: F32)
  | block(center: Vec2, half_size: Vec2)
  | ring(center: Vec2, inner: F32, outer: F32)

pub fn bar(from: Vec2, to: Vec2, radius: F32) -> Shape { :taper(from, to, radius, radius) }
pub fn disk(center: Vec2, radius: F32) -> Shape { bar(center, center, radius) }

pub fn box(left: F32, top: F32, right: F32, bottom: F32) -> Shape {
  :block(vec2(left + right, top + bottom) / 2, vec2(right - left, bottom - top) / 2)
}

pub fn center_of(at: Place) -> Vec2 { vec2(F32(grid.column(at)), F32(grid.row(at))) + 0.5 }

pub fn place_at(point: Vec2) -> Place? {
  grid.place(try point.x.floor().to_int(), try point.y.floor().to_int())
}

// The cells whose centers are inside the shape.
pub fn Shape.places(self) -> List<Place> {
  (low, high) = @bounds()
  var inside = List<Place>()
  for y in low.y.to_int_clamped(0, grid.height)..high.y.ceil().to_int_clamped(0, grid.height) {
    for x in low.x.to_int_clamped(0, grid.width)..high.x.ceil().to_int_clamped(0, grid.width) {
      if grid.place(x, y) is some(at) and @contains(center_of(at)) { inside.push(at) }
    }
  }

  inside
}

fn Shape.bounds(self) -> (Vec2, Vec2) {
  match self {
    :taper(from, to, a, b) => (from.min(to) - max(a, b), from.max(to) + max(a, b))
    :block(center, half_size) => (center - half_size, center + half_size)
    :ring(center, _, outer) => (center - outer, center + outer)
  }
}

fn Shape.contains(self, point: Vec2) -> Bool {
  match self {
    :taper(from, to, from_radius, to_radius) => {
      along = saturate((point - from).dot(to - from) / max((to - from).length_squared(), 0.001))
      (point - from.mix(to, along)).length() <= mix(from_radius, to_radius, along)
    }
    :block(center, half_size) => {
      offset = (point - center).abs()
      offset.x <= half_size.x and offset.y <= half_size.y
    }
    :ring(center, inner, outer) => inner <= (point - center).length() <= outer
  }
}

expect box(10, 10, 14, 13).places().size == 12
expect box(-5, -5, 2, 1).places() == [0, 1]
expect disk(vec2(20, 20), 2).places().size == 12
expect bar(vec2(20, 20), vec2(30, 20), 2).places().size == 52
expect Shape.ring(vec2(20, 20), 1, 2).places().size == 8
expect place_at(vec2(2.9, 1.1)) == 194 and place_at(vec2(-0.5, 3)) is none
