// Why a hollow starved, and where its path closed. This only looks at the metal.
import ./cell { liquid_specks }
import ./changes { has_only_frozen, has_wet_feeder }
import ./feeding { Starvation }
import ./grid { Place, cell_count, touch }
import ./pockets { Cells, Pocket, Region, are_pockets_of, is_one_piece }

// The cell that closed a pocket's last path, and the pocket's own cell that it's beside.
pub data Choke { at: Place, beside: Place }

pub type Cause = never_fed | path_closed(Choke) | feeder_ran_short(Choke)

pub fn Cause.choke(self) -> Choke? {
  match self {
    :never_fed => none
    :path_closed(choke) | :feeder_ran_short(choke) => choke
  }
}

// `solid` is how many drops had frozen in the whole mold when the hollow was cut off.
pub data Finding { cause: Cause, solid: Int }

// The choke touches the hollow, and lost its last liquid between `before` and `after`. Until then,
// liquid led from it to a feeder without passing through the hollow.
pub spec fn Choke.is_true_of(self, hollow: [Place], before: Cells, after: Cells) -> Bool {
  hollow.has(@beside)
    and touch(@at, @beside)
    and not after[@at].is_wet()
    and any path: Pocket { is_path(path.places, @at, hollow, before) }
}

spec fn is_path(places: [Place], from: Place, hollow: [Place], cells: Cells) -> Bool {
  places.has(from)
    and is_one_piece(places)
    and has_wet_feeder(cells, places)
    and every at in places { cells[at].is_wet() and not hollow.has(at) }
}

pub spec fn Finding.is_true_of(self, hollow: Starvation, before: Cells, after: Cells) -> Bool {
  @solid == after.sum(it => it.solid)
    and @cause.choke() is some(choke)
    and choke.is_true_of(hollow.places, before, after)
}

// For the hollows that have been cut off in this tick. `earlier` are the pockets as it began.
pub fn find_all(hollows: [Starvation], earlier: [Pocket], cells: Cells) -> List<Finding> {
  claim result.size == hollows.size
  claim every before: Cells {
    if are_pockets_of(before, earlier) and has_only_frozen(before, cells) {
      every k, finding in result { finding.is_true_of(hollows[k], before, cells) }
    }
  }

  hollows.map(it => find(it, earlier, cells))
}

fn find(hollow: Starvation, earlier: [Pocket], cells: Cells) -> Finding {
  claim every before: Cells {
    if are_pockets_of(before, earlier) and has_only_frozen(before, cells) {
      result.is_true_of(hollow, before, cells)
    }
  }

  joined = earlier.first_where(it => it.places.has(hollow.places[0]))
    else panic("a hollow was liquid until it was cut off")
  choke = find_choke(hollow.places, joined.places, cells)
  is_enough = liquid_in_feeders(joined.places, cells) * liquid_specks >= hollow.specks
  Finding {
    cause: if is_enough { :path_closed(choke) } else { :feeder_ran_short(choke) },
    solid: cells.sum(it => it.solid),
  }
}

// Other cells around the hollow may have frozen in the same tick. But without the hollow, the
// liquid that it was `joined` to falls into pieces, and only a piece with a feeder was a path.
fn find_choke(hollow: [Place], joined: [Place], cells: Cells) -> Choke {
  claim every before: Cells {
    if has_only_frozen(before, cells) and (every at in joined { before[at].is_wet() }) {
      result.is_true_of(hollow, before, cells)
    }
  }

  is_inside = flags(hollow)
  for piece in pockets.among(joined.filter(at => not is_inside[at])) {
    if not piece.places.any(at => cells[at].part == :feeder) { continue }
    for at in piece.places {
      if cells[at].is_wet() { continue }
      if grid.neighbors(at).first_where(near => is_inside[near]) is some(beside) {
        prove every before: Cells {
          if has_only_frozen(before, cells) and (every it in joined { before[it].is_wet() }) {
            is_path(piece.places, at, hollow, before)
          }
        }

        return Choke { at, beside }
      }
    }
  }

  panic("a pocket is only cut off when a cell on its path goes dry")
}

// The drops that are left in each feeder that has one of these places. They count wherever they
// are in it, since its own neck may be what has frozen.
fn liquid_in_feeders(joined: [Place], cells: Cells) -> Int {
  is_joined = flags(joined)
  in_feeders = List<Place>.filled_by(cell_count, at => at).filter(at => cells[at].part == :feeder)
  pockets.among(in_feeders)
    .filter(feeder => feeder.places.any(at => is_joined[at]))
    .sum(feeder => feeder.places.sum(at => cells[at].liquid))
}

fn flags(places: [Place]) -> Region {
  claim every at: Place { result[at] == places.has(at) }

  var region: Region = List.filled(cell_count, false)
  for at in places { region[at] = true }
  region
}
