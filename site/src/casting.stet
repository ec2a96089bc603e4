// One pour, from the moment that the mold is full until the last drop has frozen. The heat and the
// grains decide where metal freezes, and the melt decides where the shrinkage goes.
import ./cell { Cell, full_of_solid, room }
import ./feeding { Feeding }
import ./grains { Grains, liquidus }
import ./grid { Place, cell_count }
import ./heat { Heat }
import ./melt { Melt }
import ./mold { Mold }
import ./pockets { Region }

// The last of a cell freezes this many degrees below the first. In between, it's a mush.
const freezing_range = 55.0

// The heat that a cell gives off as it freezes would warm it by this many degrees.
const latent_heat = 420.0
const heat_steps_per_tick = 2

// `frozen_at` is the last tick in which each cell was wet.
pub type Casting {
  pub readonly melt: Melt,
  pub readonly heat: Heat,
  pub readonly grains: Grains,
  pub readonly feeding: Feeding,
  pub readonly frozen_at: List<Int>,
  pub readonly ticks: Int = 0,
}

pub fn Casting.pour(mold: Mold, seed: Int) -> Casting {
  poured = Melt.pour(mold.parts())
  var casting = Casting {
    grains: Grains(poured.cells, seed),
    feeding: Feeding(),
    melt: poured,
    heat: Heat(mold.materials),
    frozen_at: List.filled(cell_count, 0),
  }

  casting.feeding.watch(casting.melt.cells, casting.melt.pockets, 0)
  casting
}

pub fn Casting.is_solid(self) -> Bool { @melt.pockets.is_empty() }

pub fn Casting.hollows(self) -> List<feeding.Starvation> {
  @feeding.starvations.filter(it => it.is_hollow())
}

// Whether the mold has the same casting and feeders as the one that this was poured into.
pub fn Casting.fits(self, mold: Mold) -> Bool { @melt.cells.map(it => it.part) == mold.parts() }

// Chills and insulation can be changed while the metal freezes.
pub fn Casting.refit(edit self, mold: Mold) { @heat.refit(mold.materials) }

pub fn Casting.tick(edit self) {
  @ticks += 1
  for _ in 0..heat_steps_per_tick { @heat.conduct() }
  @grains.grow(@melt.cells, @heat.temperatures)

  var due: Region = List.filled(cell_count, false), depths = List.filled(cell_count, 0.0)
  var wet = List<(Place, Cell)>()
  for pocket in @melt.pockets {
    for at in pocket.places {
      (here, temperature) = (@melt.cells[at], @heat.temperatures[at])
      @grains.nucleate(at, temperature)
      depths[at] = depth(at, here, temperature)
      due[at] = @grains.owners[at] is not none and temperature < freezing_point(here)
      wet.push((at, here))
    }
  }

  @freeze(due, depths)
  for (at, before) in wet { @follow_change(at, before) }
}

// A feeder can give out partway through a tick, and a cell of the casting may then be drained dry,
// which leaves it in none of the new pockets. So the old ones are watched first.
fn Casting.freeze(edit self, due: Region, depths: [F64]) {
  earlier = copy @melt.pockets
  @melt.freeze(due, depths)
  @feeding.watch(@melt.cells, earlier, @ticks)
  @feeding.watch(@melt.cells, @melt.pockets, @ticks)
}

fn Casting.follow_change(edit self, at: Place, before: Cell) {
  here = @melt.cells[at]
  @frozen_at[at] = @ticks
  @heat.warm(at, latent_heat * F64(here.solid - before.solid) / full_of_solid)
  if here.cavity != before.cavity { @heat.hollow(at, F64(here.cavity) / room) }
}

fn solid_share(here: Cell) -> F64 { F64(here.solid) / F64(here.metal()) }

fn freezing_point(here: Cell) -> F64 { liquidus - freezing_range * solid_share(here) }

// High liquid drains first. But a mush holds on to its liquid as a sponge does, and so counts as
// deeper than it is. The hottest goes a little sooner, which dishes the surface.
fn depth(at: Place, here: Cell, temperature: F64) -> F64 {
  // A feeder's level falls evenly. In the casting, widening a pore is easier than opening another.
  drained = F64(here.cavity) / room * (if here.part == :feeder { 1.0 } else { -8.0 })
  F64(grid.row(at)) + drained + solid_share(here) * 25.0 - temperature * 0.02
}
