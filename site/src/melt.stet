// All of the metal in a mold, and the rules for how it freezes and feeds. Other modules only choose
// which cells freeze and which liquid drains first, so these rules hold whatever they choose.
import ./cell { Cell, Part }
import ./changes { has_only_frozen, has_opened, has_wet_feeder, stayed_sound_while_fed, sums_match }
import ./grid { Place, cell_count }
import ./pockets { Cells, Pocket, Region, are_listed_once, are_pockets_of, is_sealed }
import ./regions { are_on_one_side, kept_to_itself }

pub type Melt {
  pub readonly cells: Cells,
  pub readonly pockets: List<Pocket>,
  pub readonly poured: Int,
}
  // Metal poured always equals solid plus liquid.
  claim @poured == @cells.sum(cell => cell.solid) + @cells.sum(cell => cell.liquid)
  // The cavities add up to exactly the shrinkage, which is a speck for each drop of solid.
  claim @cells.sum(cell => cell.cavity) == @cells.sum(cell => cell.solid)
  claim are_pockets_of(@cells, @pockets) and are_listed_once(@pockets)

pub fn Melt.pour(parts: [Part]) -> Melt {
  require parts.size == cell_count
  claim result.cells == parts.map(Cell.poured)

  cells: Cells = parts.map(Cell.poured)
  Melt { cells, pockets: pockets.find(cells), poured: cells.sum(cell => cell.liquid) }
}

// Freezes a layer in each wet cell that's `due`. Each pocket makes up for its shrinkage from its
// feeders, or else from itself, and gives up first the liquid that has the least `depth`.
pub fn Melt.freeze(edit self, due: Region, depth: [F64]) {
  require depth.size == cell_count
  claim @poured == old @poured and has_only_frozen(old @cells, @cells)

  // Metal moves only along a liquid path. So a region that has none across its border keeps its
  // metal, gets exactly its own shrinkage as cavity, and is still cut off afterward.
  claim every region: Region {
    if is_sealed(old @cells, region) {
      kept_to_itself(old @cells, @cells, region) and is_sealed(@cells, region)
    }
  }

  // No cavity opens in the casting while its pocket has a feeder with liquid left to give.
  claim every pocket in old @pockets { stayed_sound_while_fed(old @cells, @cells, pocket.places) }

  // The cells that freeze are just the wet ones that are due, unless they've been drained first.
  claim every at: Place {
    if due[at] and (old @cells)[at].is_wet() {
      @cells[at].solid > (old @cells)[at].solid or not @cells[at].is_wet()
    } else {
      @cells[at].solid == (old @cells)[at].solid
    }
  }

  spec before = @cells
  for k, pocket in @pockets {
    invariant has_only_frozen(before, @cells) and sums_match(before, @cells)
    invariant every region: Region {
      if is_sealed(before, region) { kept_to_itself(before, @cells, region) }
    }

    invariant every at: Place { due[at] or @cells[at].solid == before[at].solid }
    invariant every j in 0..k {
      every at in @pockets[j].places {
        if due[at] {
          @cells[at].solid > before[at].solid or not @cells[at].is_wet()
        }
      }
    }

    prove every region: Region {
      if is_sealed(before, region) { are_on_one_side(pocket.places, region) }
    } by {
      regions.pocket_is_on_one_side(before, pocket.places, region)
    }

    spec so_far = @cells
    freeze_pocket(edit @cells, pocket.places, due, depth)
    prove every other in @pockets { stayed_sound_while_fed(before, @cells, other.places) } by {
      regions.pockets_dont_overlap(before, pocket.places, other.places)
      prove stayed_sound_while_fed(before, so_far, other.places)
    }
  }

  @pockets = pockets.find(@cells)
}

// Draws on one cell until it's dry, and then on the next.
fn freeze_pocket(edit cells: Cells, places: [Place], due: Region, depth: [F64]) {
  claim has_only_frozen(old cells, cells) and sums_match(old cells, cells)
  claim every region: Region {
    if are_on_one_side(places, region) { kept_to_itself(old cells, cells, region) }
  }

  claim every at: Place { due[at] or cells[at].solid == (old cells)[at].solid }
  claim every at in places {
    if due[at] {
      cells[at].solid > (old cells)[at].solid or not cells[at].is_wet()
    }
  }

  claim every at: Place {
    if has_opened(old cells, cells, at) { places.has(at) and not has_wet_feeder(cells, places) }
  }

  var source: Place? = none
  for at in places {
    invariant every region: Region {
      if are_on_one_side(places, region) { kept_to_itself(old cells, cells, region) }
    }

    invariant if source is some(last) {
      places.has(last) and (cells[last].part == :feeder or not has_wet_feeder(cells, places))
    }

    if not due[at] or not cells[at].is_wet() { continue }
    from = if source is some(last) and cells[last].is_wet() {
      last
    } else {
      first_to_drain(cells, places, at, depth)
    }

    source = from
    freeze_layer(edit cells, at, from)
  }
}

// `wet` is any of the places that still has liquid.
fn first_to_drain(cells: Cells, places: [Place], wet: Place, depth: [F64]) -> Place {
  proved require places.has(wet) and cells[wet].is_wet()
  claim places.has(result) and cells[result].is_wet()
  claim cells[result].part == :feeder or not has_wet_feeder(cells, places)

  var best = wet
  for at in places {
    if not cells[at].is_wet() { continue }
    (is_feeder, best_is_feeder) = (cells[at].part == :feeder, cells[best].part == :feeder)
    if (if is_feeder == best_is_feeder { depth[at] < depth[best] } else { is_feeder }) { best = at }
  }

  best
}

// A cell that has no other to draw on, or too little liquid for a layer, keeps its own shrinkage.
fn freeze_layer(edit cells: Cells, at: Place, source: Place) {
  proved require cells[at].is_wet() and cells[source].is_wet()
  claim has_only_frozen(old cells, cells) and sums_match(old cells, cells)
  claim every region: Region {
    if region[at] == region[source] { kept_to_itself(old cells, cells, region) }
  }

  claim every other: Place {
    (cells[other].solid > (old cells)[other].solid) == (other == at)
  }

  claim every other: Place {
    if has_opened(old cells, cells, other) { other == source }
  }

  if at != source and cells[at].can_grow() {
    cells[source].give_drop()
    spec midway = cells
    cells[at].grow()
    prove every region: Region {
      if region[at] == region[source] { kept_to_itself(old cells, cells, region) }
    } by {
      regions.one_cell_changed(old cells, midway, source, region)
      regions.one_cell_changed(midway, cells, at, region)
    }
  } else {
    cells[at].starve()
    prove every region: Region { kept_to_itself(old cells, cells, region) }
  }
}
