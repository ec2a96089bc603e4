// Castings to learn from. Each comes with rigging that looks reasonable and leaves a hollow.
import math { tau }
import shading { direction, vec2, vec3 }
import ./mold { Material, Mold }
import ./shapes { Shape, bar, box, disk }

// `sent` is a mold that was made under Your own and has come by a link, so it isn't her drawing.
pub table Pattern | title: Str {
  dumbbell        | "Dumbbell"
  ingot           | "Ingot"
  anvil           | "Anvil"
  bell            | "Bell"
  flywheel        | "Flywheel"
  your_own        | "Your own"
  sent            | "From a link"
}

pub fn Pattern.has_cure(self) -> Bool { self is not (:your_own | :sent) }

pub fn Pattern.mold(self) -> Mold {
  var drawn = Mold()
  match self {
    :dumbbell => draw_dumbbell(edit drawn)
    :ingot => draw_ingot(edit drawn)
    :anvil => draw_anvil(edit drawn)
    :bell => draw_bell(edit drawn)
    :flywheel => draw_flywheel(edit drawn)
    :your_own | :sent => {}
  }

  drawn
}

// The same casting, rigged as a master founder would do it.
pub fn Pattern.cured(self) -> Mold {
  var drawn = @mold()
  match self {
    :dumbbell => add_feeder(edit drawn, 142, 32, 62, 17)
    :ingot => add_feeder(edit drawn, 96, 32, 50, 24)
    :anvil => cure_anvil(edit drawn)
    :bell => cure_bell(edit drawn)
    :flywheel => cure_flywheel(edit drawn)
    :your_own | :sent => {}
  }

  drawn
}

fn lay(edit drawn: Mold, material: Material, pieces: [Shape]) {
  for piece in pieces { drawn.paint(piece, material) }
}

// An upright feeder in a sleeve of insulation, whose round foot is centered at `foot`.
fn add_feeder(edit drawn: Mold, x: F32, top: F32, foot: F32, radius: F32) {
  drawn.paint(bar(vec2(x, top), vec2(x, foot), radius), :feeder)
  drawn.paint(bar(vec2(x, top), vec2(x, foot), radius + 4), :insulation)
}

fn draw_dumbbell(edit drawn: Mold) {
  (left, right) = (vec2(50, 96), vec2(142, 96))
  lay(edit drawn, :casting, [disk(left, 29), disk(right, 29), bar(left, right, 6)])
  add_feeder(edit drawn, 50, 32, 62, 17)
}

fn draw_ingot(edit drawn: Mold) {
  lay(edit drawn, :casting, [box(58, 52, 134, 126)])
  lay(edit drawn, :chill, [box(50, 70, 142, 134)])
  lay(edit drawn, :feeder, [bar(vec2(96, 30), vec2(96, 50), 17)])
}

fn draw_anvil(edit drawn: Mold) {
  horn = Shape.taper(vec2(66, 63), vec2(16, 54), 11, 2)
  heel = Shape.taper(vec2(140, 63), vec2(172, 56), 11, 4)
  face = [box(62, 52, 172, 58), box(66, 52, 142, 74), horn, heel]
  lay(edit drawn, :casting, face)
  lay(edit drawn, :casting, [box(98, 74, 112, 100), disk(vec2(105, 68), 13)])
  lay(edit drawn, :casting, [box(61, 124, 149, 131)])
  for toe in [vec2(68, 124), vec2(142, 124)] {
    drawn.paint(:taper(vec2(105, 112), toe, 18, 7), :casting)
  }

  add_feeder(edit drawn, 105, 24, 46, 16)
}

fn cure_anvil(edit drawn: Mold) {
  drawn.paint(box(84, 74, 126, 98), :insulation)
  drawn.paint(box(57, 122, 153, 139), :chill)
}

// From the crown down to the lip: the distance from the axis, the depth, and half the thickness.
const bell_profile = [
  vec3(0, 50, 10), vec3(13, 51, 9), vec3(23, 56, 7.5), vec3(28, 65, 6.5), vec3(30, 78, 5.5),
  vec3(32, 92, 5.5), vec3(37, 105, 7.5), vec3(45, 116, 11), vec3(56, 126, 4),
]

// Lays both sides of the bell between two points of its profile, thickened by `margin`.
fn lay_bell(edit drawn: Mold, material: Material, first: Int, last: Int, margin: F32) {
  for side in [F32(-1), 1] {
    for k in first..last {
      (a, b) = (bell_profile[k], bell_profile[k + 1])
      (from, to) = (vec2(96 + side * a.x, a.y), vec2(96 + side * b.x, b.y))
      drawn.paint(:taper(from, to, a.z + margin, b.z + margin), material)
    }
  }
}

fn draw_bell(edit drawn: Mold) {
  lay_bell(edit drawn, :casting, 0, 8, 0)
  add_feeder(edit drawn, 96, 23, 38, 15)
}

fn cure_bell(edit drawn: Mold) {
  lay_bell(edit drawn, :insulation, 0, 5, 2.5)
  lay_bell(edit drawn, :chill, 7, 8, 6)
}

fn draw_flywheel(edit drawn: Mold) {
  hub = vec2(96, 86)
  lay(edit drawn, :casting, [Shape.ring(hub, 39, 52), disk(hub, 18)])
  for k in 0..5 {
    drawn.paint(bar(hub, hub + direction((F32(k) / 5 - 0.25) * tau) * 44, 4), :casting)
  }

  add_feeder(edit drawn, 96, 21, 28, 14)
}

fn cure_flywheel(edit drawn: Mold) {
  drawn.paint(disk(vec2(96, 98), 55), :chill)
  drawn.paint(disk(vec2(96, 86), 42), :insulation)
  drawn.paint(disk(vec2(96, 128), 8), :chill)
  add_feeder(edit drawn, 104, 25, 64, 18)
}
