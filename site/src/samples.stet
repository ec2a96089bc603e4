// What the GPU is told about each cell. It travels as one flat list of numbers, which is far
// quicker to pass from Wasm to the page, and on to the GPU, than a list of records is.
import shading { Vec2 }
import ./casting { Casting }
import ./cell { room }
import ./grid { Place, cell_count, height, width }
import ./mold { Material }

// `solid` is a share of the cell's metal, and `cavity` of its room.
pub data Sample { material: F32, temperature: F32 = 20, solid: F32 = 0, cavity: F32 = 0 }

const numbers_per_cell = 4

pub fn Sample.of_mold(material: Material) -> Sample { Sample { material: F32(Int(material)) } }

pub fn Sample.of_casting(material: Material, casting: Casting, at: Place) -> Sample {
  here = casting.melt.cells[at]
  Sample {
    ..Sample.of_mold(material),
    temperature: F32(casting.heat.temperatures[at]),
    solid: F32(here.solid) / F32(max(here.metal(), 1)),
    cavity: F32(here.cavity) / F32(room),
  }
}

pub fn Sample.is_of(self, material: Material) -> Bool { @material == F32(Int(material)) }
pub fn Sample.is_metal(self) -> Bool { @is_of(:casting) or @is_of(:feeder) }

pub fn write(sample_at: fn(Place) -> Sample) -> List<F32> {
  var numbers = List<F32>()
  for at in 0..cell_count {
    it = sample_at(at)
    numbers.extend([it.material, it.temperature, it.solid, it.cavity])
  }

  numbers
}

// The cell that holds a point. Past an edge, it's the nearest one inside.
pub inline fn read_at(numbers: [F32], point: Vec2) -> Sample {
  (x, y) = (point.x.to_int_clamped(0, width - 1), point.y.to_int_clamped(0, height - 1))
  first = (y * width + x) * numbers_per_cell
  Sample {
    material: numbers[first],
    temperature: numbers[first + 1],
    solid: numbers[first + 2],
    cavity: numbers[first + 3],
  }
}
