import ./shapes { box }
import ./tests/helpers/drawings { Block, painted }

fn area(mold: Mold, material: Material) -> Int { mold.materials.count(it => it == material) }

// A feeder overlaps half of the casting, and a chill is painted over both.
fn rigged() -> Mold {
  var mold = Mold()
  mold.paint(box(10, 10, 20, 20), :casting)
  mold.paint(box(15, 10, 25, 20), :feeder)
  mold.paint(box(10, 10, 27, 20), :chill)
  mold
}

test "rigging fits around the casting, and never covers it" {
  mold = rigged()
  expect (area(mold, :casting), area(mold, :feeder), area(mold, :chill)) == (100, 50, 20)
}

test "erasing the rigging spares the casting" {
  var mold = rigged()
  mold.erase(box(0, 0, 50, 50), :feeder)
  expect area(mold, :casting) == 100 and area(mold, :sand) == cell_count - 100

  mold.erase(box(0, 0, 50, 50), :casting)
  expect mold == Mold()
}

test "the rim stays sand" {
  var mold = Mold()
  mold.paint(box(-50, -50, 500, 500), :casting)
  expect area(mold, :casting) == 186 * 138
}

type Blocks = List<Block> where it.size <= 6

test "a patch turns one mold into the other" (before: Blocks, after: Blocks) {
  var mold = painted(before)
  mold.apply(mold.patch_to(painted(after)))
  expect mold == painted(after)
}

test "a patch has just one run for each row of a block" {
  var chilled = rigged()
  chilled.paint(box(50, 50, 90, 90), :chill)
  expect rigged().patch_to(chilled).runs.size == 40
}
