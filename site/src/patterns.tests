import ./casting { Casting }
import ./melt { Melt }

fn hollows_in(drawn: Mold) -> Int {
  var poured = Casting.pour(drawn, 1)
  while not poured.is_solid() { poured.tick() }
  poured.hollows().size
}

test "each pattern leaves hollows as it comes" {
  set_time_limit(360s)
  (pattern, count) =
    each((Pattern.dumbbell, 1), (:ingot, 1), (:anvil, 1), (:bell, 2), (:flywheel, 5))
  expect hollows_in(pattern.mold()) == count
}

test "each pattern's cure is sound" {
  set_time_limit(360s)
  pattern = each(Pattern.dumbbell, :ingot, :anvil, :bell, :flywheel)
  expect hollows_in(pattern.cured()) == 0
}

test "a cure changes the rigging, and not the casting" {
  for pattern in Pattern.all {
    expect pattern.cured().materials.map(it => it == :casting)
      == pattern.mold().materials.map(it => it == :casting)
  }
}

test "every pattern but the blank is one piece of metal with a feeder" {
  pattern = each(Pattern.dumbbell, :ingot, :anvil, :bell, :flywheel)
  poured = Melt.pour(pattern.mold().parts())
  expect poured.pockets.map(pocket => pocket.has_feeder(poured.cells)) == [true]
}
