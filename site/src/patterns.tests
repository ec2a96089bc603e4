import ./casting { Casting }
import ./cell { room }
import ./melt { Melt }
import ./report { Ledger }

// The page's seeds run from 0 to 999,999. slow/pours.stet tries many more of them.
fn frozen_casting(drawn: Mold, seed: Int) -> Casting {
  var poured = Casting.pour(drawn, seed)
  while not poured.is_solid() and poured.ticks < 8000 { poured.tick() }
  expect poured.is_solid()
  poured
}

fn cavity_mm(poured: Casting) -> F64 { F64(Ledger.of(poured).casting_cavity) / room }

test "each pattern leaves hollows as it comes, of about the same size whatever its grains" {
  set_time_limit(720s)
  (pattern, count, size) = each(
    (Pattern.dumbbell, 1, 113.0),
    (:ingot, 1, 29.5),
    (:anvil, 1, 33.3),
    (:bell, 2, 18.5),
    (:flywheel, 5, 70.3),
  )
  poured = frozen_casting(pattern.mold(), each(1, 3008, 999_999))
  expect poured.hollows().size == count and (cavity_mm(poured) - size).abs() < 1.0
}

test "each pattern's cure is sound whatever its grains, and would be with its pinholes put together" {
  set_time_limit(720s)
  pattern = each(Pattern.dumbbell, :ingot, :anvil, :bell, :flywheel)
  poured = frozen_casting(pattern.cured(), each(1, 3008, 999_999))
  expect poured.hollows().is_empty() and cavity_mm(poured) < 0.5
}

// With these grains, two of the rim's hot spots are still joined when they lose the feeder.
test "a pocket that splits after it's been cut off is still counted once" {
  set_time_limit(120s)
  sizes =
    frozen_casting(Pattern.flywheel.mold(), 5).hollows().map(it => (it.specks + room / 2) / room)
  expect sizes == [54, 8, 4, 4]
}

test "a cure changes the rigging, and not the casting" {
  for pattern in Pattern.all {
    expect pattern.cured().materials.map(it => it == :casting)
      == pattern.mold().materials.map(it => it == :casting)
  }
}

test "each of the five patterns is one piece of metal with a feeder" {
  pattern = each(Pattern.dumbbell, :ingot, :anvil, :bell, :flywheel)
  poured = Melt.pour(pattern.mold().parts())
  expect poured.pockets.map(pocket => pocket.has_feeder(poured.cells)) == [true]
}
