// Most starved pockets leave too little cavity to see, so each of those gets a spot of dye.
import ./casting { Casting }
import ./cell { room }
import ./feeding { Starvation }
import ./grid { Place }
import ./pockets { Cells }

pub data Spot { at: Place, is_pinhole: Bool }

// A pocket has a cavity three cells across, or else a spot of the right kind on one of its cells.
pub spec fn shows(spots: [Spot], pocket: Starvation, cells: Cells) -> Bool {
  (any at in pocket.places {
    cells[at].cavity * 2 >= room and every near: Place {
      if grid.touch(at, near) { cells[near].cavity * 2 >= room }
    }
  })
    or any spot in spots {
      pocket.places.has(spot.at) and spot.is_pinhole == (pocket.specks * 2 < room)
    }
}

pub spec fn show_all_of(spots: [Spot], casting: Casting) -> Bool {
  every pocket in casting.feeding.starvations { shows(spots, pocket, casting.melt.cells) }
}
