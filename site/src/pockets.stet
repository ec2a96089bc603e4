// A pocket is all the liquid that can be reached from one wet cell, by way of other wet cells.
import ./cell { Cell }
import ./changes { has_wet_feeder }
import ./grid { Place, cell_count, touch }

pub type Cells = List<Cell> where it.size == cell_count

// Any set of cells, as a flag for each.
pub type Region = List<Bool> where it.size == cell_count

pub data Pocket { places: List<Place> }

// Liquid can pass between two cells that touch, if both are wet.
pub spec fn are_joined(cells: Cells, a: Place, b: Place) -> Bool {
  touch(a, b) and cells[a].is_wet() and cells[b].is_wet()
}

// No liquid path leads into this region or out of it.
pub spec fn is_sealed(cells: Cells, region: Region) -> Bool {
  every a: Place {
    every b: Place {
      if are_joined(cells, a, b) { region[a] == region[b] }
    }
  }
}

// Each place is joined to an earlier one, so a liquid path leads from the first to all the rest.
pub spec fn is_connected(cells: Cells, places: [Place]) -> Bool {
  places.size > 0 and every later in 1..places.size {
    any earlier in 0..later { are_joined(cells, places[earlier], places[later]) }
  }
}

// Each place touches an earlier one, whatever is in them.
pub spec fn is_one_piece(places: [Place]) -> Bool {
  places.size > 0 and every later in 1..places.size {
    any earlier in 0..later { touch(places[earlier], places[later]) }
  }
}

// No liquid that's joined to these places has been left out.
pub spec fn is_whole(cells: Cells, places: [Place]) -> Bool {
  every a in places {
    every b: Place {
      if are_joined(cells, a, b) { places.has(b) }
    }
  }
}

pub spec fn are_pockets_of(cells: Cells, pockets: [Pocket]) -> Bool {
  (every pocket in pockets {
    is_connected(cells, pocket.places) and is_whole(cells, pocket.places)
  })
    and every at: Place {
      cells[at].is_wet() == any pocket in pockets { pocket.places.has(at) }
    }
}

pub spec fn has_no_repeats(places: [Place]) -> Bool { places.all_distinct(at => at) }

pub spec fn are_apart(one: [Place], other: [Place]) -> Bool {
  every at in one { not other.has(at) }
}

// No cell is listed twice, whether by one pocket or by two.
pub spec fn are_listed_once(pockets: [Pocket]) -> Bool {
  every k, pocket in pockets {
    has_no_repeats(pocket.places)
      and every j in 0..k { are_apart(pocket.places, pockets[j].places) }
  }
}

pub fn find(cells: Cells) -> List<Pocket> {
  claim are_pockets_of(cells, result) and are_listed_once(result)

  var pockets = List<Pocket>(), seen: Region = List.filled(cell_count, false)
  for at in 0..cell_count {
    invariant every pocket in pockets {
      is_connected(cells, pocket.places) and is_whole(cells, pocket.places)
    }

    invariant every other: Place {
      seen[other] == any pocket in pockets { pocket.places.has(other) }
    }

    if cells[at].is_wet() and not seen[at] { pockets.push(flood(cells, at, edit seen)) }
  }

  pockets
}

// The pockets that these places would form, if they held the only liquid.
pub fn among(places: [Place]) -> List<Pocket> {
  claim are_listed_once(result)
  claim every at: Place {
    places.has(at) == any pocket in result { pocket.places.has(at) }
  }

  claim every pocket in result {
    is_one_piece(pocket.places) and every a in pocket.places {
      every b in places {
        if touch(a, b) { pocket.places.has(b) }
      }
    }
  }

  var cells: Cells = List.filled(cell_count, Cell.poured(:outside))
  for k, at in places {
    invariant every other: Place { cells[other].is_wet() == places[..k].has(other) }

    cells[at] = Cell.poured(:casting)
  }

  find(cells)
}

// Spreads out from `start`. The list of places is also the queue of those still to spread from.
fn flood(cells: Cells, start: Place, edit seen: Region) -> Pocket {
  proved require cells[start].is_wet() and not seen[start] and is_sealed(cells, seen)
  claim is_connected(cells, result.places) and is_whole(cells, result.places)
  claim every at in result.places { cells[at].is_wet() and not (old seen)[at] }
  claim has_no_repeats(result.places)
  claim every at: Place { seen[at] == ((old seen)[at] or result.places.has(at)) }
  claim seen[start] and is_sealed(cells, seen)

  var places: List<Place> = [start], done = 0
  seen[start] = true
  while done < places.size {
    invariant every at in places { cells[at].is_wet() and not (old seen)[at] }
    invariant every at: Place { seen[at] == ((old seen)[at] or places.has(at)) }
    invariant every k in 0..done {
      every b: Place {
        if are_joined(cells, places[k], b) { seen[b] }
      }
    }

    decreases cell_count - done

    proof pigeonhole_in_range(places, at => at, 0, cell_count)
    spread(cells, done, edit places, edit seen)
    done += 1
  }

  Pocket { places }
}

// Adds the wet neighbors of `places[from]` that haven't been seen.
fn spread(cells: Cells, from: Size, edit places: List<Place>, edit seen: Region) {
  proved require from < places.size and cells[places[from]].is_wet() and seen[places[from]]
  proved require is_connected(cells, places) and has_no_repeats(places)
  proved require every at in places { seen[at] }
  claim places.size >= old places.size and is_connected(cells, places) and has_no_repeats(places)
  claim every k in 0..old places.size { places[k] == (old places)[k] }
  claim every k in old places.size..places.size {
    cells[places[k]].is_wet() and not (old seen)[places[k]] and seen[places[k]]
  }

  claim every at: Place {
    if seen[at] { (old seen)[at] or places.has(at) } else { not (old seen)[at] }
  }

  claim every b: Place {
    if are_joined(cells, places[from], b) { seen[b] }
  }

  for next in grid.neighbors(places[from]) {
    if seen[next] or not cells[next].is_wet() { continue }
    seen[next] = true
    places.push(next)
  }
}

// A feeder that has run dry or frozen since the pocket was found doesn't count.
pub fn Pocket.has_feeder(self, cells: Cells) -> Bool {
  claim result == has_wet_feeder(cells, @places)

  @places.any(at => cells[at].part == :feeder and cells[at].is_wet())
}
