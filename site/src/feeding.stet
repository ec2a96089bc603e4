// Keeps track of which liquid has been cut off from every feeder.
import ./cell { Cell, room }
import ./changes { has_only_frozen, has_wet_feeder }
import ./grid { Place, cell_count }
import ./pockets {
  Cells, Pocket, Region, are_apart, are_listed_once, has_no_repeats, is_one_piece, is_sealed,
  is_whole,
}
import ./regions { are_on_one_side, owed_in }

// A pocket, as it was when it lost its last feeder. All of its liquid has to freeze where it is, so
// the cavity that it will end with is already known. That's `specks`.
pub data Starvation { places: List<Place>, specks: Int, tick: Int }

// Less than half a square millimeter is only a pinhole, which doesn't scrap a casting by itself.
pub fn Starvation.is_hollow(self) -> Bool { @specks * 2 >= room }

// The top of the most open part of the pocket's cavity, or of the pocket itself if it has none yet.
pub fn Starvation.top(self, cells: Cells) -> Place {
  claim @places.has(result)
  claim every at in @places { cells[result].cavity * 2 >= cells[at].cavity }

  widest = @places.map(at => cells[at].cavity).max() else 0
  open = @places.filter(at => cells[at].cavity * 2 >= widest)
  top_row = grid.row(open.min() else panic("a pocket has at least one cell"))
  along_top = open.filter(at => grid.row(at) == top_row).sorted()
  along_top[along_top.size / 2]
}

// No liquid path leads out of these places. What was foretold is the cavity that they have now, and
// a speck for each drop that they have yet to freeze.
pub spec fn Starvation.is_true_of(self, cells: Cells) -> Bool {
  is_whole(cells, @places) and @specks == @places.sum(at => cells[at].cavity + cells[at].liquid)
}

pub spec fn Starvation.is_in_one_of(self, pockets: [Pocket]) -> Bool {
  any pocket in pockets {
    every at in @places { pocket.places.has(at) }
  }
}

pub type Feeding {
  pub readonly is_cut_off: Region = List.filled(cell_count, false),
  pub readonly starvations: List<Starvation> = [],
}
  // The cells that are flagged are just those of the starvations, and none is listed twice.
  claim every at: Place {
    @is_cut_off[at] == any it in @starvations { it.places.has(at) }
  }
  claim every k, it in @starvations {
    it.places.size > 0
      and has_no_repeats(it.places)
      and every j in 0..k { are_apart(it.places, @starvations[j].places) }
  }
  claim every it in @starvations { it.specks > 0 }
  // Bodies of metal that don't touch are never put down as one.
  claim every it in @starvations { is_one_piece(it.places) }

pub fn Feeding.new() -> Feeding { Feeding {} }

// All that's on record is so. This doesn't say that nothing is missing, as `has_noticed` does.
pub spec fn Feeding.is_true_of(self, cells: Cells) -> Bool {
  (every it in @starvations { it.is_true_of(cells) })
    and (every at: Place {
      if @is_cut_off[at] { cells[at].part == :casting }
    })
    and is_sealed(cells, @is_cut_off)
    and @starvations.sum(it => it.specks) == owed_in(cells, @is_cut_off)
}

// If these places have no feeder, the record has all of the casting's liquid and cavity among them.
pub spec fn Feeding.has_noticed(self, cells: Cells, places: [Place]) -> Bool {
  has_wet_feeder(cells, places) or every at in places {
    if cells[at].part == :casting and (cells[at].liquid > 0 or cells[at].cavity > 0) {
      @is_cut_off[at]
    }
  }
}

// Nothing that was foretold has been changed or forgotten.
pub spec fn Feeding.carries_on_from(self, earlier: Feeding) -> Bool {
  @starvations.size >= earlier.starvations.size
    and every k, it in earlier.starvations { identical(@starvations[k], it) }
}

// Records each of these pockets that has newly lost its last feeder. They may have frozen or
// drained in part since they were found. Pockets split and never merge, so a pocket's first cell
// tells whether it was cut off before.
pub fn Feeding.watch(edit self, cells: Cells, pockets: [Pocket], tick: Int) {
  proved require @is_true_of(cells) and are_listed_once(pockets)
  proved require every pocket in pockets {
    pocket.places.size > 0
      and is_whole(cells, pocket.places)
      and are_on_one_side(pocket.places, @is_cut_off)
  }

  claim @is_true_of(cells)
  claim every pocket in pockets { @has_noticed(cells, pocket.places) }
  claim @carries_on_from(old self)
  claim every k in old @starvations.size..@starvations.size {
    @starvations[k].is_in_one_of(pockets)
  }

  claim every at: Place {
    if (old @is_cut_off)[at] { @is_cut_off[at] }
  }

  for k, pocket in pockets {
    invariant @is_true_of(cells)
    invariant every j in 0..k { @has_noticed(cells, pockets[j].places) }
    invariant every j in k..pockets.size { are_on_one_side(pockets[j].places, @is_cut_off) }

    if @is_cut_off[pocket.places[0]] or pocket.has_feeder(cells) { continue }
    @record_pieces(cells, starving_among(cells, pocket.places), tick)
  }
}

// Leaves out what was the feeder, and any cell that has just frozen sound.
fn starving_among(cells: Cells, places: [Place]) -> List<Place> {
  proved require has_no_repeats(places)
  claim has_no_repeats(result)
  claim every at: Place {
    result.has(at) == (places.has(at) and cells[at].part == :casting and cells[at].owed() > 0)
  }

  places.filter(at => cells[at].part == :casting and cells[at].owed() > 0)
}

// What's left of a pocket may be in pieces, as when the feeder was all that joined two castings.
fn Feeding.record_pieces(edit self, cells: Cells, places: [Place], tick: Int) {
  proved require @is_true_of(cells) and is_whole(cells, places)
  proved require every at in places { cells[at].part == :casting and not @is_cut_off[at] }
  proved require every at in places { cells[at].owed() > 0 }
  claim @is_true_of(cells) and @carries_on_from(old self)
  claim every at: Place { @is_cut_off[at] == ((old @is_cut_off)[at] or places.has(at)) }
  claim every k in old @starvations.size..@starvations.size {
    every at in @starvations[k].places { places.has(at) }
  }

  pieces = pockets.among(places)
  for k, piece in pieces {
    invariant @is_true_of(cells)
    invariant every at: Place {
      @is_cut_off[at] == ((old @is_cut_off)[at] or any j in 0..k { pieces[j].places.has(at) })
    }

    @record(cells, piece.places, tick)
  }
}

fn Feeding.record(edit self, cells: Cells, take places: List<Place>, tick: Int) {
  proved require @is_true_of(cells)
  proved require is_one_piece(places) and has_no_repeats(places) and is_whole(cells, places)
  proved require every at in places { cells[at].part == :casting and not @is_cut_off[at] }
  proved require every at in places { cells[at].owed() > 0 }
  claim @is_true_of(cells)
  claim every at: Place { @is_cut_off[at] == ((old @is_cut_off)[at] or places.has(at)) }
  claim @starvations.size == old @starvations.size + 1 and @carries_on_from(old self)
  claim @starvations[old @starvations.size].places == old places

  for at in places { @is_cut_off[at] = true }
  proof regions.places_were_added(cells, old @is_cut_off, @is_cut_off, places)
  specks = places.sum(at => cells[at].owed())
  @starvations.push(Starvation { places, specks, tick })
}

// Freezing by the melt's rules can't make the record false.
pub proof fn stays_true(record: Feeding, before: Cells, after: Cells) {
  require record.is_true_of(before) and has_only_frozen(before, after)
  require every region: Region {
    if is_sealed(before, region) { regions.kept_to_itself(before, after, region) }
  }

  claim record.is_true_of(after)

  // Each starvation is a sealed region, so it owes as much afterward as it did before.
  prove every it in record.starvations { it.is_true_of(after) } by {
    regions.pocket_is_sealed(before, it.places)
    regions.owed_by_places(before, it.places)
    regions.owed_by_places(after, it.places)
  }
}
