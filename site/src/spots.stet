// Most starved pockets leave too little cavity to see, so each of those gets a spot of dye.
import ./casting { Casting }
import ./cell { room }
import ./feeding { Starvation }
import ./grid { Place }
import ./pockets { Cells }

pub data Spot { at: Place, is_pinhole: Bool }

// A pocket has a cavity three cells across, or else a spot of the right kind on one of its cells.
pub spec fn shows(spots: [Spot], pocket: Starvation, cells: Cells) -> Bool {
  (any at in pocket.places {
    cells[at].cavity * 2 >= room and every near: Place {
      if grid.touch(at, near) { cells[near].cavity * 2 >= room }
    }
  })
    or any spot in spots {
      pocket.places.has(spot.at) and spot.is_pinhole == (pocket.specks * 2 < room)
    }
}

pub spec fn show_all_of(spots: [Spot], casting: Casting) -> Bool {
  every pocket in casting.feeding.starvations { shows(spots, pocket, casting.melt.cells) }
}

// A pocket gets its spot as soon as a cavity has begun to open in it.
pub fn find(casting: Casting) -> List<Spot> {
  claim if casting.is_solid() { show_all_of(result, casting) }

  // Sound metal never gets a spot, and nor does a feeder.
  claim every spot in result {
    casting.melt.cells[spot.at].part == :casting and casting.melt.cells[spot.at].cavity > 0
  }

  cells = casting.melt.cells
  var found = List<Spot>()
  for k, pocket in casting.feeding.starvations {
    invariant if casting.is_solid() {
      every j in 0..k { shows(found, casting.feeding.starvations[j], cells) }
    }

    if pocket.places.any(at => is_wide_open(cells, at)) { continue }
    at = pocket.top(cells)
    if cells[at].cavity > 0 { found.push(Spot { at, is_pinhole: not pocket.is_hollow() }) }
  }

  found
}

fn is_wide_open(cells: Cells, at: Place) -> Bool {
  cells[at].cavity * 2 >= room and grid.neighbors(at).all(near => cells[near].cavity * 2 >= room)
}
