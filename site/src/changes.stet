// The words for how the cells may change, which the melt's rules are stated in. Nothing here runs.
import ./grid { Place }
import ./pockets { Cells }

// Nothing melts, and nothing that has drained fills again.
pub spec fn has_only_frozen(before: Cells, after: Cells) -> Bool {
  every at: Place {
    after[at].part == before[at].part
      and after[at].liquid <= before[at].liquid
      and after[at].solid >= before[at].solid
      and after[at].cavity >= before[at].cavity
  }
}

// If these places still have a wet feeder, no cavity has opened in the casting among them.
pub spec fn stayed_sound_while_fed(before: Cells, after: Cells, places: [Place]) -> Bool {
  if has_wet_feeder(after, places) {
    every at in places { not has_opened(before, after, at) }
  } else {
    true
  }
}

// A cell of the casting that was sound now has a cavity.
pub spec fn has_opened(before: Cells, after: Cells, at: Place) -> Bool {
  before[at].part == :casting and before[at].cavity == 0 and after[at].cavity > 0
}

pub spec fn has_wet_feeder(cells: Cells, places: [Place]) -> Bool {
  any at in places { cells[at].part == :feeder and cells[at].is_wet() }
}

// The whole mold has the same metal, and its cavities have grown by just what has frozen.
pub spec fn sums_match(before: Cells, after: Cells) -> Bool {
  after.sum(cell => cell.solid) + after.sum(cell => cell.liquid)
      == before.sum(cell => cell.solid) + before.sum(cell => cell.liquid)
    and after.sum(cell => cell.cavity) - after.sum(cell => cell.solid)
      == before.sum(cell => cell.cavity) - before.sum(cell => cell.solid)
}
