// The metal in one cell. Metal is counted in drops, and space in specks. A drop fills 16 specks as
// a liquid and 15 as a solid, so each drop that freezes leaves one speck of cavity somewhere.

pub const liquid_specks = 16
pub const solid_specks = 15

// A cell freezes in this many layers, each of 16 drops. A layer is as large as 15 drops of liquid,
// so a cell stays full only if it's fed one drop for each layer.
pub const layers = 32
pub const layer_drops = 16
pub const room = layers * layer_drops * solid_specks
pub const full_of_liquid = room / liquid_specks
pub const full_of_solid = room / solid_specks

pub type Part = outside | casting | feeder
pub type Amount = Int where 0 <= it <= room

// `liquid` and `solid` are in drops, and `cavity` is in specks.
pub type Cell {
  pub readonly part: Part,
  pub readonly liquid: Amount,
  pub readonly solid: Amount = 0,
  pub readonly cavity: Amount = 0,
}
  // Every speck of the mold holds liquid, holds solid or is a cavity.
  claim @liquid * liquid_specks + @solid * solid_specks + @cavity == room_in(@part)

pub spec fn room_in(part: Part) -> Int {
  if part == :outside { 0 } else { room }
}

pub fn Cell.poured(part: Part) -> Cell {
  claim result.part == part and result.solid == 0 and result.cavity == 0

  Cell { part, liquid: if part == :outside { 0 } else { full_of_liquid } }
}

pub fn Cell.is_wet(self) -> Bool { @liquid > 0 }
pub fn Cell.metal(self) -> Int { @liquid + @solid }

// Each drop will leave a speck, so with no feeder this is the cell's share of its pocket's cavity.
pub fn Cell.owed(self) -> Int { @cavity + @liquid }

// Whether it has the liquid for its own share of a layer.
pub fn Cell.can_grow(self) -> Bool { @liquid >= layer_drops - 1 }

// Freezes a layer from 15 drops of its own and one that another cell has given up.
pub fn Cell.grow(edit self) {
  proved require @can_grow()

  @liquid -= layer_drops - 1
  @solid += layer_drops
}

pub fn Cell.give_drop(edit self) {
  proved require @is_wet()

  @liquid -= 1
  @cavity += liquid_specks
}

// Freezes up to a layer with no help, so that the shrinkage stays here.
pub fn Cell.starve(edit self) {
  drops = min(@liquid, layer_drops)
  @liquid -= drops
  @solid += drops
  @cavity += drops
}
