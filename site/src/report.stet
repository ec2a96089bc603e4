// The figures that the page shows.
import shading { Vec2 }
import ./casting { Casting }
import ./causes { Choke }
import ./cell { room }
import ./entries { Entry, NumberedChoke }
import ./feeding { Starvation }
import ./melt { Melt }
import ./mold { Mold }
import ./patterns { Pattern }
import ./shapes
import ./spots { Spot }

pub type Stage = empty | filling | freezing | solid

// Metal is in drops, and cavities are in specks. Each is counted from the cells, and none is worked
// out from the others.
pub data Ledger {
  poured: Int = 0,
  solid: Int = 0,
  liquid: Int = 0,
  feeder_cavity: Int = 0,
  casting_cavity: Int = 0,
}

pub spec fn Ledger.is_true_of(self, metal: Melt) -> Bool {
  @poured == metal.poured
    and @solid == metal.cells.sum(it => it.solid)
    and @liquid == metal.cells.sum(it => it.liquid)
    and @feeder_cavity == metal.cells.sum(it => if it.part == :feeder { it.cavity } else { 0 })
    and @casting_cavity == metal.cells.sum(it => if it.part == :casting { it.cavity } else { 0 })
}

// A hollow, as the page is told of it. `top` is a place on its upper edge, in cells.
pub data Hollow { top: Vec2, specks: Int, is_frozen: Bool, choke: Choke? = none }

// Once its pocket has frozen, it has the size of the cavity that's really there.
pub spec fn Hollow.is_true_of(self, pocket: Starvation, metal: Melt) -> Bool {
  @specks == pocket.specks
    and @is_frozen == (every at in pocket.places { metal.cells[at].liquid == 0 })
    and (not @is_frozen or @specks == pocket.places.sum(at => metal.cells[at].cavity))
}

// Where a pour's slider stands, and where it ends.
pub data Slider { moment: Size, latest: Size, percent_solid: Int }

// It's rounded down, so it's only 100 once the last drop has frozen.
pub fn percent_solid(drops: Int, casting: Casting) -> Int { 100 * drops / casting.melt.poured }

// The areas are in cells. `foretold` is the cavity that all the cut-off pockets must end with, in
// specks. Like `has_starved`, it counts pinholes too, which aren't among the `hollows`. `spots` are
// here so that the labels can keep off them. `entries` and `chokes` are of the latest moment
// reached, and in an empty mold the chokes and spots are the last pour's marks.
pub data Report {
  pattern: Pattern = :your_own,
  stage: Stage = :empty,
  casting_area: Int = 0,
  feeder_area: Int = 0,
  ledger: Ledger = Ledger {},
  hollows: List<Hollow> = [],
  spots: List<Spot> = [],
  entries: List<Entry> = [],
  chokes: List<NumberedChoke> = [],
  has_starved: Bool = false,
  foretold: Int = 0,
  can_undo: Bool = false,
}

// Nothing is labeled or judged while the ladle is still pouring.
pub spec fn Report.is_true_of(self, casting: Casting) -> Bool {
  @ledger.is_true_of(casting.melt)
    and @has_starved == (casting.feeding.starvations.size > 0)
    and @foretold == casting.feeding.starvations.sum(it => it.specks)
    and match @stage {
      :empty => false
      :filling => @hollows.is_empty()
      :freezing => not casting.is_solid() and are_hollows_of(@hollows, casting)
      :solid => casting.is_solid() and are_hollows_of(@hollows, casting)
    }
}

// There's one for each pocket that will leave half a square millimeter or more.
pub spec fn are_hollows_of(shown: [Hollow], casting: Casting) -> Bool {
  large = casting.feeding.starvations.filter(it => it.specks >= room / 2)
  shown.size == large.size
    and every k, hollow in shown { hollow.is_true_of(large[k], casting.melt) }
}

pub fn Report.of_mold(mold: Mold) -> Report {
  Report {
    casting_area: mold.materials.count(it => it == :casting),
    feeder_area: mold.materials.count(it => it == :feeder),
  }
}

// The share of the metal that ends up in the casting, and isn't sawn off with the feeders.
pub fn Report.yield_percent(self) -> Int {
  100 * @casting_area / max(@casting_area + @feeder_area, 1)
}

pub fn Ledger.of(casting: Casting) -> Ledger {
  claim result.poured == result.solid + result.liquid
  claim result.feeder_cavity + result.casting_cavity == result.solid
  claim result.is_true_of(casting.melt)

  cells = casting.melt.cells
  Ledger {
    poured: casting.melt.poured,
    solid: cells.sum(it => it.solid),
    liquid: cells.sum(it => it.liquid),
    feeder_cavity: cells.sum(it => if it.part == :feeder { it.cavity } else { 0 }),
    casting_cavity: cells.sum(it => if it.part == :casting { it.cavity } else { 0 }),
  }
}

pub fn hollows(casting: Casting) -> List<Hollow> {
  claim are_hollows_of(result, casting)

  starved = casting.hollows()
  var found = List<Hollow>()
  for k, pocket in starved {
    invariant every j, hollow in found { hollow.is_true_of(starved[j], casting.melt) }

    is_frozen = not pocket.places.any(at => casting.melt.cells[at].is_wet())
    top = shapes.center_of(pocket.top(casting.melt.cells))
    choke = casting.findings[k].cause.choke()
    found.push(Hollow { top, specks: pocket.specks, is_frozen, choke })
  }

  found
}
