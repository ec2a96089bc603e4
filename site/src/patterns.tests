import ./melt { Melt }

test "every pattern but the blank is one piece of metal with a feeder" {
  pattern = each(Pattern.dumbbell, :ingot, :anvil, :bell, :flywheel)
  poured = Melt.pour(pattern.mold().parts())
  expect poured.pockets.map(pocket => pocket.has_feeder(poured.cells)) == [true]
}
