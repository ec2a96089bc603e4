// The stream that fills the mold. It's only for show, since the melt starts out full.
import shading { Vec2, mix }
import ./grid { cell_count }
import ./mold { Mold }
import ./shapes

// The stream falls on `mouth`, which is the mold's highest point, and `floor` is its lowest.
pub data Ladle { mouth: Vec2 = Vec2.zero(), floor: F32 = 0 }

pub fn Ladle.over(mold: Mold) -> Ladle {
  open = List.filled_by(cell_count, at => at).filter(at => mold.materials[at].part != :outside)
  (first, last) = (open.first() else 0, open.last() else 0)

  // The top row may cross several feeders, so this takes the middle of the first.
  var end = first
  while mold.materials[end + 1].part != :outside { end += 1 }
  Ladle { mouth: shapes.center_of((first + end) / 2), floor: F32(grid.row(last) + 1) }
}

// The height of the metal's surface, once this share of the filling time has passed.
pub fn Ladle.level(self, filled: F32) -> F32 { mix(@floor + 1, @mouth.y - 3, filled) }
