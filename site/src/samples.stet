// What the GPU is told about each cell. It travels as one flat list of numbers, which is far
// quicker to pass from Wasm to the page, and on to the GPU, than a list of records is.
import shading { Vec2, vec2 }
import ./casting { Casting }
import ./cell { full_of_solid, room }
import ./grid { Place, cell_count, height, width }
import ./mold { Material }

// `solid` and `cavity` are shares of the cell's room. `grain_angle` is negative
// where there's no grain, and also serves to tell one grain from another. `frozen_at` is a share of
// the time since the pour.
pub data Sample {
  material: F32,
  temperature: F32 = 20,
  solid: F32 = 0,
  cavity: F32 = 0,
  cut_off: F32 = 0,
  frozen_at: F32 = 0,
  grain_angle: F32 = -1,
  grain_origin: Vec2 = Vec2.zero(),
}

const numbers_per_cell = 9

// In an empty mold, `cavity` is the mark of where the last casting was hollow.
pub fn Sample.of_mold(material: Material, cavity: F32) -> Sample {
  Sample { material: F32(Int(material)), cavity }
}

pub fn Sample.of_casting(material: Material, casting: Casting, at: Place) -> Sample {
  here = casting.melt.cells[at]
  var sample = Sample {
    material: F32(Int(material)),
    temperature: F32(casting.heat.temperatures[at]),
    solid: F32(here.solid) / F32(full_of_solid),
    cavity: F32(here.cavity) / F32(room),
    cut_off: if casting.feeding.is_cut_off[at] { 1 } else { 0 },
    frozen_at: F32(casting.frozen_at[at]) / F32(max(casting.ticks, 1)),
  }

  if casting.grains.owners[at] is some(owner) {
    grain = casting.grains.all[owner]
    (sample.grain_angle, sample.grain_origin) = (grain.angle, grain.origin)
  }

  sample
}

pub fn Sample.is_of(self, material: Material) -> Bool { @material == F32(Int(material)) }
pub fn Sample.is_metal(self) -> Bool { @is_of(:casting) or @is_of(:feeder) }

pub fn write(sample_at: fn(Place) -> Sample) -> List<F32> {
  var numbers = List<F32>()
  for at in 0..cell_count {
    it = sample_at(at)
    numbers.extend([it.material, it.temperature, it.solid, it.cavity, it.cut_off])
    numbers.extend([it.grain_angle, it.grain_origin.x, it.grain_origin.y, it.frozen_at])
  }

  numbers
}

// The cell that holds a point. Past an edge, it's the nearest one inside.
pub inline fn read_at(numbers: [F32], point: Vec2) -> Sample {
  (x, y) = (point.x.to_int_clamped(0, width - 1), point.y.to_int_clamped(0, height - 1))
  first = (y * width + x) * numbers_per_cell
  Sample {
    material: numbers[first],
    temperature: numbers[first + 1],
    solid: numbers[first + 2],
    cavity: numbers[first + 3],
    cut_off: numbers[first + 4],
    grain_angle: numbers[first + 5],
    grain_origin: vec2(numbers[first + 6], numbers[first + 7]),
    frozen_at: numbers[first + 8],
  }
}
