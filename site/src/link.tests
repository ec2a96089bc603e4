import ./shapes { box }
import ./tests/helpers/sketch { at }
import ./tests/helpers/drawings { Block, painted }

fn rigged_anvil() -> Text {
  write(Draft { pattern: :anvil, mold: Pattern.anvil.cured() })
}

test "each pattern and cure comes back from a link that leaves 400 characters for the address" {
  pattern = each(Pattern.dumbbell, :ingot, :anvil, :bell, :flywheel)
  draft = Draft { pattern, mold: each(pattern.mold(), pattern.cured()) }
  expect read(write(draft)) == draft and write(draft).size < 1600
}

type Blocks = List<Block> where it.size <= 12

test "one that was made under Your own comes back cell for cell, but not as her drawing" (
  blocks: Blocks,
) {
  mold = painted(blocks)
  text = write(Draft { pattern: :your_own, mold })
  expect read(text) == Draft { pattern: :sent, mold }
  expect write(Draft { pattern: :sent, mold }) == text
}

test "the busiest mold, in which no cell is like the last, comes back too" {
  var cells = List.filled(cell_count, Material.sand)
  for y in 3..141 {
    for x in 3..189 { cells[at(x, y)] = Material.all[1 + (x + y) % 4] }
  }

  draft = Draft { pattern: :bell, mold: Mold.of(cells) else panic("its rim is sand") }
  expect read(write(draft)) == draft and write(draft).size < 35_000
}

// These were made from README.md's table by another program, and must always open. Each has 579
// cells of sand, then 2 of casting, 3 of feeder, 52 of insulation and 1 of chill, and then sand.
test "a link has the form that it has always had" {
  (pattern, start) = each(
    (Pattern.sent, "FUeoCQAy"),
    (:dumbbell, "7GzSyAEy"),
    (:ingot, "PGBbygIy"),
    (:anvil, "xUshCwMy"),
    (:bell, "RwhPjwQy"),
    (:flywheel, "viM1TgUy"),
  )
  text = "mold={start}MjIyMjIyMjIyMhHNm2UzZjIy{"MjIy".repeat(175)}MjIf"

  var mold = Mold()
  mold.paint(box(3, 3, 5, 4), :casting)
  mold.paint(box(5, 3, 8, 4), :feeder)
  mold.paint(box(8, 3, 60, 4), :insulation)
  mold.paint(box(60, 3, 61, 4), :chill)
  expect read(text) == Draft { pattern, mold } and write(Draft { pattern, mold }) == text
}

test "a link that's cut short anywhere can't be read" {
  text = rigged_anvil()
  expect read(text) is not none
  for size in 0..text.size { expect read(text.bytes[..size]) is none }
}

test "nor can one that has a character changed, lost or added" {
  set_time_limit(120s)
  text = rigged_anvil().into_bytes()
  for k, letter in text {
    (before, after) = (text[..k], text[k + 1..])
    expect read(concat([before, after])) is none
    for other in "Az9-%".bytes {
      expect read(concat([before, [letter, other], after])) is none
      expect other == letter or read(concat([before, [other], after])) is none
    }
  }
}

fn sand(count: Int) -> List<u8> { pack(List.filled(count, Material.sand)) }

// A link with the right checksum, whose only run that isn't sand comes after `start` cells.
fn forged(pattern: u8, start: Int, run: u8, rest: Int) -> Text {
  seal(concat([[pattern], sand(start), [run], sand(rest)]))
}

test "a checksum that's right doesn't let in a mold that couldn't have been drawn" {
  (middle, casting) = (at(96, 72), u8(204))
  rest = cell_count - middle - 1
  expect read(forged(5, middle, casting, rest)) is not none

  expect read(forged(6, middle, casting, rest)) is none
  expect read(forged(5, middle, 255, rest)) is none
  expect read(forged(5, middle, casting, rest - 1)) is none
  expect read(forged(5, middle, casting, rest + 1)) is none
  for on_rim in [at(2, 72), at(189, 72), at(96, 2), at(96, 141)] {
    expect read(forged(5, on_rim, casting, cell_count - on_rim - 1)) is none
  }

  for contents in [List<u8>(), [0], List.filled(1_500_000, u8(0)), List.filled(1_500_000, u8(5))] {
    expect read(seal(contents)) is none
  }
}
