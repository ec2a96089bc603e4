// How heat flows from the metal into the mold. Temperatures are in °C, and time is in steps. The
// numbers are chosen to make a good lesson in half a minute, and aren't those of a real alloy.
import ./grid { Place, cell_count, width }
import ./mold { Material }

pub const room_temperature = 20.0
pub const pouring_temperature = 1130.0

// `conductivity` is the share of a difference that crosses a cell's side in one step, and
// `capacity` is the heat that warms the cell by a degree. `loss` is the share of its warmth that
// leaves the plane of the section in one step.
data Properties { conductivity: F64, capacity: F64, loss: F64 }

table properties(material: Material) -> Properties {
  :sand               => Properties { conductivity: 0.012, capacity: 0.7, loss: 0.0006 }
  :insulation         => Properties { conductivity: 0.001, capacity: 0.15, loss: 0.0001 }
  :chill              => Properties { conductivity: 0.2, capacity: 1.6, loss: 0.001 }
  :feeder or :casting => Properties { conductivity: 0.2, capacity: 1.0, loss: 0.0 }
}

// The mold as the last step left it.
data Settled { materials: List<Material>, temperatures: List<F64> }

// `rightward` and `downward` are the conductances between a cell and those two neighbors. `settled`
// is kept only while the materials differ from its own.
pub type Heat {
  pub readonly temperatures: List<F64>,
  spare: List<F64>,
  pub readonly materials: List<Material>,
  conductivities: List<F64>,
  rightward: List<F64>,
  downward: List<F64>,
  lightness: List<F64>,
  loss: List<F64>,
  settled: Settled? = none,
}
  claim @temperatures.size == cell_count and @spare.size == cell_count

// The mold just after it has been filled.
pub fn Heat.new(materials: [Material]) -> Heat {
  require materials.size == cell_count

  temperatures =
    materials.map(it => if it.part == :outside { room_temperature } else { pouring_temperature })
  zeros = List.filled(cell_count, 0.0)
  var heat = Heat {
    temperatures,
    spare: temperatures,
    materials,
    conductivities: materials.map(it => properties(it).conductivity),
    rightward: zeros,
    downward: zeros,
    lightness: zeros,
    loss: zeros,
  }

  for at in 0..cell_count { heat.connect(at) }
  heat
}

// Follows a change to the mold. Whatever has just been put in is cold, but only the net change
// since the last step counts, so whatever is put back is as warm as it was.
pub fn Heat.refit(edit self, materials: [Material]) {
  settled = @settled.take() else Settled { materials: @materials, temperatures: @temperatures }
  for at, material in materials {
    if material == @materials[at] { continue }
    is_put_back = material == settled.materials[at]
    @materials[at] = material
    @temperatures[at] = if is_put_back { settled.temperatures[at] } else { room_temperature }
    @set_conductivity(at, properties(material).conductivity)
  }

  if @materials != settled.materials { @settled = settled }
}

// A cavity carries little heat, so it keeps the liquid below it warm.
pub fn Heat.hollow(edit self, at: Place, share: F64) {
  @set_conductivity(at, properties(@materials[at]).conductivity * max(1.0 - share, 0.15).powi(2))
}

fn Heat.set_conductivity(edit self, at: Place, conductivity: F64) {
  @conductivities[at] = conductivity
  for near in grid.neighbors(at) { @connect(near) }
  @connect(at)
}

fn Heat.connect(edit self, at: Place) {
  [_, right, _, below] = grid.neighbors(at)
  here = properties(@materials[at])
  @rightward[at] = conductance(@conductivities[at], @conductivities[right])
  @downward[at] = conductance(@conductivities[at], @conductivities[below])
  (@lightness[at], @loss[at]) = (1.0 / here.capacity, here.loss)
}

// Heat crosses half of each cell in turn, so the poorer conductor has the most say.
fn conductance(a: F64, b: F64) -> F64 { 2.0 * a * b / (a + b) }

pub fn Heat.warm(edit self, at: Place, degrees: F64) { @temperatures[at] += degrees }

// The grid's outermost cells stay at room temperature.
pub fn Heat.conduct(edit self) {
  for y in 1..grid.height - 1 {
    for at in y * width + 1..(y + 1) * width - 1 {
      here = @temperatures[at]
      gain = @rightward[at] * (@temperatures[at + 1] - here)
        + @rightward[at - 1] * (@temperatures[at - 1] - here)
        + @downward[at] * (@temperatures[at + width] - here)
        + @downward[at - width] * (@temperatures[at - width] - here)
      @spare[at] = here + gain * @lightness[at] - @loss[at] * (here - room_temperature)
    }
  }

  swap(edit @temperatures, edit @spare)
  @settled = none
}
