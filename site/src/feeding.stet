// Keeps track of which liquid has been cut off from every feeder.
import ./cell { room }
import ./grid { Place, cell_count }
import ./pockets { Cells, Pocket }

// A pocket, as it was when it lost its last feeder. All of its liquid has to freeze where it is, so
// the cavity that it will end with is already known. That's `specks`.
pub data Starvation { places: List<Place>, specks: Int, tick: Int }

// Less than half a square millimeter is only a pinhole, and an inspector lets it pass.
pub fn Starvation.is_hollow(self) -> Bool { @specks * 2 >= room }

pub type Feeding {
  pub readonly is_cut_off: List<Bool> = List.filled(cell_count, false),
  pub readonly starvations: List<Starvation> = [],
}

pub fn Feeding.new() -> Feeding { Feeding {} }

// Records each of these pockets that has newly lost its last feeder. They may have frozen or
// drained in part since they were found. Pockets split and never merge, so a pocket's first cell
// tells whether it was cut off before.
pub fn Feeding.watch(edit self, cells: Cells, pockets: [Pocket], tick: Int) {
  for pocket in pockets {
    if @is_cut_off[pocket.places[0]] or pocket.has_feeder(cells) { continue }
    places = pocket.places.filter(at => cells[at].part == :casting and cells[at].owed() > 0)
    if places.is_empty() { continue }
    for at in places { @is_cut_off[at] = true }
    @starvations.push(Starvation { places, specks: places.sum(at => cells[at].owed()), tick })
  }
}
