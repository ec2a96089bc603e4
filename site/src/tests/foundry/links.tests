// One foundry's mold goes to another by a link.
import /site/src/foundry
import /site/src/page/words
import ../helpers/drawings { anvil_rigging, necked_ball }
import ../helpers/working {
  chilled_midway, dab, draw_all, drawn, look_alike, opened, passes_at, pour_until_solid, shows,
  whole_mm, wind_to,
}

test "a rigged anvil opens as an anvil with both strokes, and passes" {
  set_time_limit(240s)
  var sender = foundry.open(:anvil)
  draw_all(edit sender, anvil_rigging)
  var shop = opened(sender)
  expect look_alike(shop, sender) and shop.report().pattern == :anvil and not shop.report().can_undo

  pour_until_solid(edit shop)
  expect shop.report().ledger.poured == 3_185_280
  expect passes_at(shop, 80)
}

test "one that was made under Your own has no lesson or cure, and starves as it did there" {
  set_time_limit(240s)
  var shop = opened(drawn(necked_ball))
  shop.obey(:cure)
  expect look_alike(shop, drawn(necked_ball)) and words.lesson(shop.report().pattern) is none

  pour_until_solid(edit shop)
  expect shop.report().ledger.poured == 1_352_640
  expect shop.report().entries.map(it => (whole_mm(it.specks), words.cause_name(it.cause)))
    == [(57, "Its path closed")]
}

test "the link is of her latest mold, though she has wound back to before a chill" {
  set_time_limit(240s)
  var (shop, _) = chilled_midway()
  wind_to(edit shop, 20)
  expect shows(shop, :sand, (96, 119)) and shows(opened(shop), :chill, (96, 119))
}

test "there's no link without a casting, and one that the edge has clipped opens the same" {
  var shop = foundry.open(:your_own)
  expect shop.link() is none
  dab(edit shop, :feeder, 6, (96, 72))
  expect shop.link() is none
  dab(edit shop, :casting, 20, (2, 2))
  expect look_alike(opened(shop), shop) and shows(opened(shop), :casting, (3, 3))
}
