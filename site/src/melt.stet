// All of the metal in a mold, and the rules for how it freezes and feeds. Other modules only choose
// which cells freeze and which liquid drains first, so these rules hold whatever they choose.
import ./cell { Cell, Part }
import ./grid { Place, cell_count }
import ./pockets { Cells, Pocket, Region, are_pockets_of, is_connected, is_sealed }

pub type Melt {
  pub readonly cells: Cells,
  pub readonly pockets: List<Pocket>,
  pub readonly poured: Int,
}
  // Metal poured always equals solid plus liquid.
  claim @poured == @cells.sum(cell => cell.solid) + @cells.sum(cell => cell.liquid)
  // The cavities add up to exactly the shrinkage, which is a speck for each drop of solid.
  claim @cells.sum(cell => cell.cavity) == @cells.sum(cell => cell.solid)
  claim are_pockets_of(@cells, @pockets)

pub fn Melt.pour(parts: [Part]) -> Melt {
  require parts.size == cell_count
  claim result.cells == parts.map(Cell.poured)

  cells: Cells = parts.map(Cell.poured)
  Melt { cells, pockets: pockets.find(cells), poured: cells.sum(cell => cell.liquid) }
}

// Freezes a layer in each wet cell that's `due`. Each pocket makes up for its shrinkage from its
// feeders, or else from itself, and gives up first the liquid that has the least `depth`.
pub fn Melt.freeze(edit self, due: Region, depth: [F64]) {
  require depth.size == cell_count

  for pocket in @pockets { freeze_pocket(edit @cells, pocket.places, due, depth) }
  @pockets = pockets.find(@cells)
}

fn freeze_pocket(edit cells: Cells, places: [Place], due: Region, depth: [F64]) {
  var source: Place? = none
  for at in places {
    if not due[at] or not cells[at].is_wet() { continue }
    from = if source is some(last) and cells[last].is_wet() {
      last
    } else {
      first_to_drain(cells, places, at, depth)
    }

    source = from
    freeze_layer(edit cells, at, from)
  }
}

// `wet` is any of the places that still has liquid.
fn first_to_drain(cells: Cells, places: [Place], wet: Place, depth: [F64]) -> Place {
  var best = wet
  for at in places {
    if not cells[at].is_wet() { continue }
    (is_feeder, best_is_feeder) = (cells[at].part == :feeder, cells[best].part == :feeder)
    if (if is_feeder == best_is_feeder { depth[at] < depth[best] } else { is_feeder }) { best = at }
  }

  best
}

fn freeze_layer(edit cells: Cells, at: Place, source: Place) {
  if at != source and cells[at].can_grow() {
    cells[source].give_drop()
    cells[at].grow()
  } else {
    cells[at].starve()
  }
}
