// The marks that a pour leaves in the empty mold, and when they and the pour stay or go.
import ./casting { Casting }
import ./cell { room }
import ./drafting { Change }
import ./entries { Entry, NumberedChoke }
import ./grid
import ./mold { Mold }
import ./spots { Spot }

// A pour that may stay still ends if it can't take the new mold. When one ends and the marks stay,
// they're that pour's own.
pub data Staying { pour: Bool, marks: Bool }

// Marks belong to one casting under one pattern, so only a stroke takes them on to another casting.
// A pour belongs to its casting alone, so it can outlast an Undo that changes just the pattern.
pub table what_stays(change: Change) -> Staying {
  :stroke or :undo_of_swap(:rigging)         => Staying { pour: true, marks: true }
  :undo_of_swap(:pattern)                    => Staying { pour: true, marks: false }
  :swap(:rigging)                            => Staying { pour: false, marks: true }
  :swap(:pattern)                            => Staying { pour: false, marks: false }
  :swap(:casting) or :undo_of_swap(:casting) => Staying { pour: false, marks: false }
  :link                                      => Staying { pour: false, marks: false }
}

// Where the last casting starved, which is kept in view while its rigging is mended. Each cell's
// cavity is a share of its room.
pub data Marks {
  cavities: List<F32> = List.filled(grid.cell_count, 0),
  spots: List<Spot> = [],
  chokes: List<NumberedChoke> = [],
}

pub fn Marks.of(last: Casting, listed: [Entry]) -> Marks {
  Marks {
    cavities: last.melt.cells.map(it => if it.part == :casting {
      F32(it.cavity) / F32(room)
    } else {
      0
    }),
    spots: spots.find(last),
    chokes: entries.chokes(listed, last),
  }
}

// A mark that stays still goes with the part of the casting that it's in.
pub fn Marks.trim_to(edit self, mold: Mold) {
  @spots.retain(spot => mold.materials[spot.at] == :casting)
  @chokes.retain(choke => mold.materials[choke.anchor] == :casting)
  for at, material in mold.materials {
    if material != :casting { @cavities[at] = 0 }
  }
}
