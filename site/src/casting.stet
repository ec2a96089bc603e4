// One pour, from the moment that the mold is full until the last drop has frozen. The heat and the
// grains decide where metal freezes, and the melt decides where the shrinkage goes.
import ./causes { Finding }
import ./cell { Cell, full_of_solid, room }
import ./changes { has_only_frozen, has_wet_feeder }
import ./feeding { Feeding }
import ./grains { Grains, liquidus }
import ./grid { Place, cell_count }
import ./heat { Heat }
import ./melt { Melt }
import ./mold { Mold }
import ./pockets { Region }
import ./regions { are_on_one_side }

// The last of a cell freezes this many degrees below the first. In between, it's a mush.
const freezing_range = 55.0

// The heat that a cell gives off as it freezes would warm it by this many degrees.
const latent_heat = 420.0
const heat_steps_per_tick = 2

// `findings` has one for each hollow. `frozen_at` is the last tick in which each cell was wet.
pub type Casting {
  pub readonly melt: Melt,
  pub readonly heat: Heat,
  pub readonly grains: Grains,
  pub readonly feeding: Feeding,
  pub readonly findings: List<Finding>,
  pub readonly frozen_at: List<Int>,
  pub readonly ticks: Int = 0,
}
  // Each pocket on record is sealed off, and owes just the cavity that was foretold.
  claim @feeding.is_true_of(@melt.cells)
  // A pocket is flagged as cut off just when it has no feeder.
  claim every pocket in @melt.pockets {
    every at in pocket.places {
      @feeding.is_cut_off[at] == not has_wet_feeder(@melt.cells, pocket.places)
    }
  }
  // The casting has no cavity that isn't on record.
  claim every at: Place {
    if @melt.cells[at].part == :casting and @melt.cells[at].cavity > 0 { @feeding.is_cut_off[at] }
  }
  claim @findings.size == hollows_of(@feeding).size

pub spec fn hollows_of(record: Feeding) -> [feeding.Starvation] {
  record.starvations.filter(it => it.specks * 2 >= room)
}

// The earlier findings stand, and each new hollow has a choke that closed its last path just now.
spec fn Casting.explains_changes_since(self, earlier: Casting) -> Bool {
  @findings.size >= earlier.findings.size and every k, finding in @findings {
    if k < earlier.findings.size {
      finding == earlier.findings[k]
    } else {
      finding.is_true_of(hollows_of(@feeding)[k], earlier.melt.cells, @melt.cells)
    }
  }
}

pub fn Casting.pour(mold: Mold, seed: Int) -> Casting {
  claim every at: Place { result.melt.cells[at].part == mold.materials[at].part }
  claim every it in result.findings { it.cause == :never_fed and it.solid == 0 }

  poured = Melt.pour(mold.parts())
  var record = Feeding()
  record.watch(poured.cells, poured.pockets, 0)
  proof flags_whole_pockets(record, poured)
  Casting {
    grains: Grains(poured.cells, seed),
    findings: List.filled(record.starvations.count(it => it.is_hollow()), Finding {
      cause: :never_fed,
      solid: 0,
    }),
    feeding: record,
    melt: poured,
    heat: Heat(mold.materials),
    frozen_at: List.filled(cell_count, 0),
  }
}

pub fn Casting.is_solid(self) -> Bool {
  claim result == every at: Place { not @melt.cells[at].is_wet() }

  @melt.pockets.is_empty()
}

// A pocket that has frozen has just the cavity that was foretold, and in the end the casting has no
// other.
pub proof fn ends_as_foretold(casting: Casting) {
  spec cells = casting.melt.cells
  claim every it in casting.feeding.starvations {
    if (every at in it.places { not cells[at].is_wet() }) {
      it.places.sum(at => cells[at].cavity) == it.specks
    }
  }

  claim if casting.is_solid() {
    cells.sum(it => if it.part == :casting { it.cavity } else { 0 })
      == casting.feeding.starvations.sum(it => it.specks)
  }

  // Once it's solid, the cells that are cut off owe just the casting's cavities.
  if casting.is_solid() { regions.owed_when_solid(cells, casting.feeding.is_cut_off) }
}

pub fn Casting.hollows(self) -> List<feeding.Starvation> {
  @feeding.starvations.filter(it => it.is_hollow())
}

// Whether the mold has the same casting and feeders as the one that this was poured into.
pub fn Casting.fits(self, mold: Mold) -> Bool { @melt.cells.map(it => it.part) == mold.parts() }

pub spec fn Casting.differs_only_in_heat(self, other: Casting) -> Bool {
  identical(self, Casting { ..other, heat: @heat })
}

// Chills and insulation can be changed while the metal freezes.
pub fn Casting.refit(edit self, mold: Mold) {
  claim identical(self, Casting { ..old self, heat: @heat })

  @heat.refit(mold.materials)
}

pub fn Casting.tick(edit self) {
  claim terminates
  claim Casting.solidify.calls.size == 1
  claim @feeding.carries_on_from(old @feeding) and @explains_changes_since(old self)
  claim @melt.poured == old @melt.poured and has_only_frozen(old @melt.cells, @melt.cells)

  @ticks += 1
  for _ in 0..heat_steps_per_tick { @heat.conduct() }
  @grains.grow(@melt.cells, @heat.temperatures)
  @solidify()
}

// Freezes a layer wherever a grain has reached liquid that's cold enough.
fn Casting.solidify(edit self) {
  claim @feeding.carries_on_from(old @feeding) and @explains_changes_since(old self)
  claim @melt.poured == old @melt.poured and has_only_frozen(old @melt.cells, @melt.cells)

  // Whatever the grains have done, cold liquid never lingers. So a pour ends if the mold cools.
  claim every at: Place {
    if (old @melt.cells)[at].is_wet() and is_cold(old @heat, at) {
      @melt.cells[at].liquid < (old @melt.cells)[at].liquid
    }
  }

  var due: Region = List.filled(cell_count, false), depths = List.filled(cell_count, 0.0)
  var wet = List<(Place, Cell)>()
  for k, pocket in @melt.pockets {
    for n, at in pocket.places {
      invariant every j in 0..k { are_due_if_cold(@melt.pockets[j].places, due, @heat) }
      invariant are_due_if_cold(pocket.places[..n], due, @heat)

      (here, temperature) = (@melt.cells[at], @heat.temperatures[at])
      @grains.nucleate(at, temperature)
      depths[at] = depth(at, here, temperature)
      due[at] = @grains.owners[at] is not none and temperature < freezing_point(here)
      wet.push((at, here))
    }
  }

  @freeze(due, depths)
  for (at, before) in wet { @follow_change(at, before) }
}

// This is cold enough for any cell to start a grain, and to freeze to the last drop.
spec fn is_cold(heat: Heat, at: Place) -> Bool { heat.temperatures[at] <= 890.0 }

spec fn are_due_if_cold(places: [Place], due: Region, heat: Heat) -> Bool {
  every at in places { due[at] or not is_cold(heat, at) }
}

// A feeder can give out partway through a tick, and a cell of the casting may then be drained dry,
// which leaves it in none of the new pockets. So the old ones are watched first.
fn Casting.freeze(edit self, due: Region, depths: [F64]) {
  claim @feeding.carries_on_from(old @feeding) and @explains_changes_since(old self)
  claim @melt.poured == old @melt.poured and has_only_frozen(old @melt.cells, @melt.cells)

  claim every at: Place {
    if due[at] and (old @melt.cells)[at].is_wet() {
      @melt.cells[at].liquid < (old @melt.cells)[at].liquid
    }
  }

  // Two pockets are never put down as one.
  claim every k in old @feeding.starvations.size..@feeding.starvations.size {
    @feeding.starvations[k].is_in_one_of(old @melt.pockets)
      or @feeding.starvations[k].is_in_one_of(@melt.pockets)
  }

  earlier = copy @melt.pockets
  known = @feeding.starvations.size
  proof flags_whole_pockets(@feeding, @melt)
  @melt.freeze(due, depths)
  proof feeding.stays_true(@feeding, old @melt.cells, @melt.cells)
  @feeding.watch(@melt.cells, earlier, @ticks)
  proof flags_whole_pockets(@feeding, @melt)
  @feeding.watch(@melt.cells, @melt.pockets, @ticks)
  proof flags_whole_pockets(@feeding, @melt)
  fresh = @feeding.starvations[known..].filter(it => it.is_hollow())
  prove @feeding.starvations == old @feeding.starvations + @feeding.starvations[known..]
  prove hollows_of(@feeding) == hollows_of(old @feeding) + fresh
  @findings.append(causes.find_all(fresh, earlier, @melt.cells))
}

// No pocket is only partly flagged as cut off.
proof fn flags_whole_pockets(record: Feeding, metal: Melt) {
  require record.is_true_of(metal.cells)
  claim every pocket in metal.pockets { are_on_one_side(pocket.places, record.is_cut_off) }

  prove every pocket in metal.pockets { are_on_one_side(pocket.places, record.is_cut_off) } by {
    regions.pocket_is_on_one_side(metal.cells, pocket.places, record.is_cut_off)
  }
}

fn Casting.follow_change(edit self, at: Place, before: Cell) {
  here = @melt.cells[at]
  @frozen_at[at] = @ticks
  @heat.warm(at, latent_heat * F64(here.solid - before.solid) / full_of_solid)
  if here.cavity != before.cavity { @heat.hollow(at, F64(here.cavity) / room) }
}

fn solid_share(here: Cell) -> F64 { F64(here.solid) / F64(here.metal()) }

fn freezing_point(here: Cell) -> F64 {
  claim if here.is_wet() { result >= 984.0 }

  liquidus - freezing_range * solid_share(here)
}

// High liquid drains first. But a mush holds on to its liquid as a sponge does, and so counts as
// deeper than it is. The hottest goes a little sooner, which dishes the surface.
fn depth(at: Place, here: Cell, temperature: F64) -> F64 {
  // A feeder's level falls evenly. In the casting, widening a pore is easier than opening another.
  drained = F64(here.cavity) / room * (if here.part == :feeder { 1.0 } else { -8.0 })
  F64(grid.row(at)) + drained + solid_share(here) * 25.0 - temperature * 0.02
}
