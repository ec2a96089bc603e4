// What the apprentice has drawn: the casting, and the rigging that's packed around it.
import ./cell { Part }
import ./grid { Place, cell_count }
import ./shapes { Shape }

// A material never covers one of a higher rank, so a chill that's scribbled along the casting's
// edge fits it exactly.
pub table Material | part: Part | rank: Int {
  sand             | :outside   | 0
  insulation       | :outside   | 1
  chill            | :outside   | 1
  feeder           | :feeder    | 2
  casting          | :casting   | 3
}

// This many cells around the edge are always sand, so that the metal has a wall on every side.
const rim = 3

pub type Mold { pub readonly materials: List<Material> } where materials.size == cell_count
  claim has_sand_rim(@materials)

pub fn Mold.new() -> Mold { Mold { materials: List.filled(cell_count, :sand) } }

// This is none unless the materials are ones that she could have painted.
pub fn Mold.of(take materials: List<Material>) -> Mold? {
  if materials.size == cell_count and has_sand_rim(materials) { Mold { materials } } else { none }
}

pub fn Mold.parts(self) -> List<Part> { @materials.map(material => material.part) }

pub fn Mold.has_same_casting(self, other: Mold) -> Bool {
  every at in 0..cell_count {
    (@materials[at] == :casting) == (other.materials[at] == :casting)
  }
}

pub fn Mold.paint(edit self, shape: Shape, material: Material) {
  // Chills and insulation never change where the metal goes.
  claim every at: Place {
    if material.part == :outside { @materials[at].part == (old @materials)[at].part }
  }

  for at in shape.places() {
    if is_inside_rim(at) and @materials[at].rank <= material.rank { @materials[at] = material }
  }
}

// Packs sand in place of `strongest`, and of whatever that could cover.
pub fn Mold.erase(edit self, shape: Shape, strongest: Material) {
  for at in shape.places() {
    if @materials[at].rank <= strongest.rank { @materials[at] = :sand }
  }
}

// Cells that follow one another, and the material that they all become.
data Run { first: Place, last: Place, material: Material }

// A change to a mold. It takes a few bytes for each row that a stroke has crossed.
pub type Patch { runs: List<Run> }

pub fn Mold.patch_to(self, other: Mold) -> Patch {
  var runs = List<Run>()
  for at, material in other.materials {
    if material == @materials[at] { continue }
    if runs.last() is some(run) and run.last == at - 1 and run.material == material {
      runs[runs.size - 1].last = at
    } else {
      runs.push(Run { first: at, last: at, material })
    }
  }

  Patch { runs }
}

pub fn Mold.apply(edit self, patch: Patch) {
  for run in patch.runs {
    for at in run.first..run.last + 1 {
      if is_inside_rim(at) { @materials[at] = run.material }
    }
  }
}

fn has_sand_rim(materials: [Material]) -> Bool {
  require materials.size == cell_count

  every at in 0..cell_count { is_inside_rim(at) or materials[at] == :sand }
}

fn is_inside_rim(at: Place) -> Bool {
  rim <= grid.column(at) < grid.width - rim and rim <= grid.row(at) < grid.height - rim
}
