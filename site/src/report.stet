// The figures that the page shows.
import shading { Vec2 }
import ./casting { Casting }
import ./feeding { Starvation }
import ./grid
import ./mold { Mold }
import ./patterns { Pattern }
import ./shapes

pub type Stage = empty | filling | freezing | solid

// Metal is in drops, and cavities are in specks. Each is counted from the cells, and none is worked
// out from the others.
pub data Ledger {
  poured: Int = 0,
  solid: Int = 0,
  liquid: Int = 0,
  feeder_cavity: Int = 0,
  casting_cavity: Int = 0,
}

// A pocket that has been cut off. `top` is a place on its upper edge, in cells.
pub data Mark { top: Vec2, specks: Int, is_frozen: Bool }

// The areas are in cells.
pub data Report {
  pattern: Pattern = :blank,
  stage: Stage = :empty,
  casting_area: Int = 0,
  feeder_area: Int = 0,
  ledger: Ledger = Ledger {},
  marks: List<Mark> = [],
  can_undo: Bool = false,
}

pub fn Report.of_mold(mold: Mold) -> Report {
  Report {
    casting_area: mold.materials.count(it => it == :casting),
    feeder_area: mold.materials.count(it => it == :feeder),
  }
}

// The share of the metal that ends up in the casting, and isn't sawn off with the feeders.
pub fn Report.yield_percent(self) -> Int {
  100 * @casting_area / max(@casting_area + @feeder_area, 1)
}

pub fn Ledger.of(casting: Casting) -> Ledger {
  claim result.poured == result.solid + result.liquid
  claim result.feeder_cavity + result.casting_cavity == result.solid

  cells = casting.melt.cells
  Ledger {
    poured: casting.melt.poured,
    solid: cells.sum(it => it.solid),
    liquid: cells.sum(it => it.liquid),
    feeder_cavity: cells.sum(it => if it.part == :feeder { it.cavity } else { 0 }),
    casting_cavity: cells.sum(it => if it.part == :casting { it.cavity } else { 0 }),
  }
}

pub fn marks(casting: Casting) -> List<Mark> {
  casting.hollows().map(hollow => Mark {
    top: top_of(hollow, casting),
    specks: hollow.specks,
    is_frozen: not hollow.places.any(at => casting.melt.cells[at].is_wet()),
  })
}

// The top of the most open part of the pocket's cavity, or of the pocket itself if it has none yet.
fn top_of(hollow: Starvation, casting: Casting) -> Vec2 {
  cells = casting.melt.cells
  widest = hollow.places.map(at => cells[at].cavity).max() else 0
  places = hollow.places.filter(at => cells[at].cavity * 2 >= widest)
  top_row = grid.row(places.min() else panic("a pocket has at least one cell"))
  along_top = places.filter(at => grid.row(at) == top_row).sorted()
  shapes.center_of(along_top[along_top.size / 2])
}
