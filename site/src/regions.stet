// Totals over any set of cells, and the lemmas about them that the melt's proofs use. Nothing here
// runs.
import ./cell { Cell }
import ./grid { Place, cell_count }
import ./pockets { Cells, Region, are_joined, has_no_repeats, is_connected, is_sealed, is_whole }

pub spec fn total(cells: Cells, region: Region, amount: fn(Cell) -> Int) -> Int {
  range_list(0, cells.size).sum(at => if region[at] { amount(cells[at]) } else { 0 })
}

pub spec fn metal_in(cells: Cells, region: Region) -> Int {
  total(cells, region, cell => cell.liquid + cell.solid)
}

// Each drop that freezes shrinks by a speck, so this is the cavity that shrinkage here doesn't
// explain.
pub spec fn excess_cavity_in(cells: Cells, region: Region) -> Int {
  total(cells, region, cell => cell.cavity - cell.solid)
}

// No metal has entered the region or left it, and its cavities have grown by exactly its shrinkage.
pub spec fn kept_to_itself(before: Cells, after: Cells, region: Region) -> Bool {
  metal_in(after, region) == metal_in(before, region)
    and excess_cavity_in(after, region) == excess_cavity_in(before, region)
}

// A change to one cell changes a region's totals only if it's inside.
pub proof fn one_cell_changed(before: Cells, after: Cells, at: Place, region: Region) {
  require every other: Place { other == at or after[other] == before[other] }
  claim metal_in(after, region) - metal_in(before, region)
    == if region[at] {
      after[at].liquid + after[at].solid - before[at].liquid - before[at].solid
    } else {
      0
    }

  claim excess_cavity_in(after, region) - excess_cavity_in(before, region)
    == if region[at] {
      after[at].cavity - after[at].solid - before[at].cavity + before[at].solid
    } else {
      0
    }

  total_changed(before, after, at, region, cell => cell.liquid + cell.solid)
  total_changed(before, after, at, region, cell => cell.cavity - cell.solid)
}

proof fn total_changed(
  before: Cells,
  after: Cells,
  at: Place,
  region: Region,
  amount: fn(Cell) -> Int,
) {
  require every other: Place { other == at or after[other] == before[other] }
  claim total(after, region, amount) - total(before, region, amount)
    == if region[at] { amount(after[at]) - amount(before[at]) } else { 0 }

  sum_differs_at(
    range_list(0, cell_count),
    at,
    k => if region[k] { amount(before[k]) } else { 0 },
    k => if region[k] { amount(after[k]) } else { 0 },
  )
}

pub spec fn are_on_one_side(places: [Place], region: Region) -> Bool {
  every at in places { region[at] == region[places[0]] }
}

// A pocket is either all inside a sealed region or all outside it.
pub proof fn pocket_is_on_one_side(cells: Cells, places: [Place], region: Region) {
  require is_connected(cells, places) and is_sealed(cells, region)
  claim are_on_one_side(places, region)

  if places.size > 1 {
    pocket_is_on_one_side(cells, places[..places.size - 1], region)
  }
}

// Every pocket is a sealed region, so the rules about those are rules about pockets.
pub proof fn pocket_is_sealed(cells: Cells, places: [Place]) {
  require is_whole(cells, places)
  claim is_sealed(cells, region_of(places))
}

pub spec fn region_of(places: [Place]) -> Region {
  claim every at: Place { result[at] == places.has(at) }

  range_list(0, cell_count).map(at => places.has(at))
}

// Two pockets that share a cell are the same pocket.
pub proof fn pockets_dont_overlap(cells: Cells, one: [Place], other: [Place]) {
  require is_whole(cells, one) and is_connected(cells, other)
  claim every shared in other {
    if one.has(shared) {
      every at in other { one.has(at) }
    }
  }

  // The one is a sealed region, so the other can't be partly outside it.
  pocket_is_sealed(cells, one)
  pocket_is_on_one_side(cells, other, region_of(one))
}

// The cavity that a region has, and a speck for each drop of its liquid.
pub spec fn owed_in(cells: Cells, region: Region) -> Int {
  metal_in(cells, region) + excess_cavity_in(cells, region)
}

// A region that gains some places gains what they owe.
pub proof fn places_were_added(cells: Cells, before: Region, after: Region, places: [Place]) {
  require has_no_repeats(places) and every at in places { not before[at] }
  require every at: Place { after[at] == (before[at] or places.has(at)) }
  claim owed_in(cells, after)
    == owed_in(cells, before) + places.sum(at => cells[at].cavity + cells[at].liquid)

  if places.last() is some(last) {
    spec between = after.with_item_at(last, false)
    places_were_added(cells, before, between, places[..places.size - 1])
    place_was_added(cells, between, after, last, cell => cell.liquid + cell.solid)
    place_was_added(cells, between, after, last, cell => cell.cavity - cell.solid)
  } else {
    prove before == after
  }
}

proof fn place_was_added(
  cells: Cells,
  before: Region,
  after: Region,
  at: Place,
  amount: fn(Cell) -> Int,
) {
  require after[at] and not before[at]
  require every other: Place { other == at or after[other] == before[other] }
  claim total(cells, after, amount) == total(cells, before, amount) + amount(cells[at])

  sum_differs_at(
    range_list(0, cell_count),
    at,
    k => if before[k] { amount(cells[k]) } else { 0 },
    k => if after[k] { amount(cells[k]) } else { 0 },
  )
}

pub proof fn owed_by_places(cells: Cells, places: [Place]) {
  require has_no_repeats(places)
  claim owed_in(cells, region_of(places)) == places.sum(at => cells[at].cavity + cells[at].liquid)

  nothing_is_owed(cells, region_of([]))
  places_were_added(cells, region_of([]), region_of(places), places)
}

pub proof fn nothing_is_owed(cells: Cells, region: Region) {
  require every at: Place { not region[at] }
  claim owed_in(cells, region) == 0
}

// With no liquid left, a region of the casting that holds all of its cavities owes just those.
pub proof fn owed_when_solid(cells: Cells, region: Region) {
  require every at: Place { cells[at].liquid == 0 }
  require every at: Place {
    if region[at] {
      cells[at].part == :casting
    } else {
      cells[at].part != :casting or cells[at].cavity == 0
    }
  }

  claim owed_in(cells, region) == cells.sum(it => if it.part == :casting { it.cavity } else { 0 })

  prove owed_in(cells, region) == total(cells, region, cell => cell.cavity)
  prove total(cells, region, cell => cell.cavity)
    == range_list(0, cells.size)
      .sum(at => if cells[at].part == :casting { cells[at].cavity } else { 0 })
}
