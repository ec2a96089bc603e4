// What the GPU is told about each cell.
import gpu
import shading { Vec2 }
import ../casting { Casting }
import ../cell { room }
import ../grid { cell_count, height, width }
import ../mold { Material, Mold }

// `solid` is a share of the cell's metal, and `cavity` of its room.
pub data Sample { material: Material, temperature: F32 = 20, solid: F32 = 0, cavity: F32 = 0 }

pub type Samples { cells: gpu.Buffer<Sample> } where cells.size == cell_count

pub fn Samples.of_mold(mold: Mold) -> Samples {
  Samples { cells: gpu.Buffer.of(mold.materials.map(material => Sample { material })) }
}

pub fn Samples.of_casting(mold: Mold, casting: Casting) -> Samples {
  cells = List.filled_by(cell_count, at => {
    here = casting.melt.cells[at]
    Sample {
      material: mold.materials[at],
      temperature: F32(casting.heat.temperatures[at]),
      solid: F32(here.solid) / F32(max(here.metal(), 1)),
      cavity: F32(here.cavity) / F32(room),
    }
  })

  Samples { cells: gpu.Buffer.of(cells) }
}

// The cell that holds a point. Past an edge, it's the nearest one inside.
pub inline fn Samples.at(self, point: Vec2) -> Sample {
  (x, y) = (point.x.to_int_clamped(0, width - 1), point.y.to_int_clamped(0, height - 1))
  @cells.items()[y * width + x]
}

pub fn Sample.is_metal(self) -> Bool { @material == :casting or @material == :feeder }
