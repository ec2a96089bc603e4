// A mold as the part of a link that follows the `#`. Links get kept in lesson notes, so their form
// can't be changed. README.md sets it out.
import codec
import crc
import ./drafting { Draft }
import ./grid { cell_count }
import ./mold { Material, Mold }
import ./patterns { Pattern }

const prefix = "mold="
const longest_run = 51

// A link gives each of these by its position.
const pattern_order: [Pattern; 6] = [:sent, :dumbbell, :ingot, :anvil, :bell, :flywheel]
const material_order: [Material; 5] = [:sand, :insulation, :chill, :feeder, :casting]

pub fn write(draft: Draft) -> Text {
  // It opens as the very mold that it was made from, with the same lesson, or with none.
  claim read(result) is some(opened)
    and opened.mold == draft.mold
    and opened.pattern == if draft.pattern.has_cure() { draft.pattern } else { :sent }

  pattern = if draft.pattern == :your_own { :sent } else { draft.pattern }
  number = pattern_order.find(pattern) else panic("each pattern has a number")
  seal([u8(number)] + pack(draft.mold.materials))
}

// This is none unless the text is whole, and is of a mold that she could have drawn.
pub fn read(text: [u8]) -> Draft? {
  // Whatever the text, reading it can't break the page or hang it.
  claim never panics
  claim terminates

  // It's never taken for her own drawing.
  claim result?.pattern != :your_own

  contents = try unseal(text)
  pattern = try pattern_order.get(try contents.first())
  Draft { pattern, mold: try Mold.of(try unpack(contents[1..])) }
}

// ## Bytes as text, with a checksum

fn seal(contents: [u8]) -> Text {
  claim unseal(result) == contents

  var bytes = List<u8>()
  bytes.put_be32(crc.crc32(0, contents))
  bytes.extend(contents)
  prefix + codec.base64_url(bytes)
}

fn unseal(text: [u8]) -> List<u8>? {
  bytes = try codec.from_base64_exact(try text.strip_prefix(prefix), codec.base64_url_safe)
  checksum = try bytes.be32(0)
  if checksum == crc.crc32(0, bytes[4..]) { bytes[4..] } else { none }
}

// ## Cells as runs, of a byte each

fn run_length(run: u8) -> Int { run % longest_run + 1 }
fn run_material(run: u8) -> Material? { material_order.get(run / longest_run) }

spec fn cells_of(runs: [u8]) -> [Material] {
  runs.flat_map(run => List.filled(run_length(run), run_material(run) else :sand))
}

fn pack(cells: [Material]) -> List<u8> {
  claim cells_of(result) == cells and every run in result { run_material(run) is not none }

  var runs = List<u8>()
  for at, cell in cells {
    invariant cells_of(runs) == cells[..at] and every run in runs { run_material(run) is not none }

    if runs.last() is some(run) and run_material(run) == cell and run_length(run) < longest_run {
      runs[runs.size - 1] += 1
    } else {
      number = material_order.find(cell) else panic("each material has a number")
      runs.push(u8(number * longest_run))
    }
  }

  runs
}

// It gives up once the grid is overfull, so a huge link can't use up the page's memory.
fn unpack(runs: [u8]) -> List<Material>? {
  claim if result is some(found) { found == cells_of(runs) }
  claim (result is not none)
    == (cells_of(runs).size <= cell_count and every run in runs { run_material(run) is not none })

  var cells = List<Material>()
  for run in runs {
    cells.grow_by(run_length(run), try run_material(run))
    if cells.size > cell_count { return none }
  }

  cells
}
