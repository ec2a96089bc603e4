// One foundry's mold goes to another by a link.
import ./foundry { Foundry }
import ./page/words
import ./tests/helpers/drawings { anvil_rigging, necked_ball }
import ./tests/helpers/working {
  chilled_midway, dab, draw_all, drawn, drawn_cavities, link_to, look_alike, passes_at,
  pour_until_solid, shows, whole_mm, wind_to,
}

// A new foundry that has opened this one's link.
fn opened(sender: Foundry) -> Foundry {
  var shop = foundry.open(:dumbbell)
  shop.obey(:open_link(link_to(sender)))
  shop
}

test "a rigged anvil opens as an anvil with both strokes, and passes" {
  set_time_limit(240s)
  var sender = foundry.open(:anvil)
  draw_all(edit sender, anvil_rigging)
  var shop = opened(sender)
  expect look_alike(shop, sender) and shop.report().pattern == :anvil and not shop.report().can_undo

  pour_until_solid(edit shop)
  expect shop.report().ledger.poured == 3_185_280
  expect passes_at(shop, 80)
}

test "one that was made under Your own has no lesson or cure, and starves as it did there" {
  set_time_limit(240s)
  var shop = opened(drawn(necked_ball))
  shop.obey(:cure)
  expect look_alike(shop, drawn(necked_ball)) and words.lesson(shop.report().pattern) is none

  pour_until_solid(edit shop)
  expect shop.report().ledger.poured == 1_352_640
  expect shop.report().entries.map(it => (whole_mm(it.specks), words.cause_name(it.cause)))
    == [(57, "Its path closed")]
}

test "the link is of her latest mold, though she has wound back to before a chill" {
  set_time_limit(240s)
  var (shop, _) = chilled_midway()
  wind_to(edit shop, 20)
  expect shows(shop, :sand, (96, 119)) and shows(opened(shop), :chill, (96, 119))
}

test "there's no link without a casting, and one that the edge has clipped opens the same" {
  var shop = foundry.open(:blank)
  expect shop.link() is none
  dab(edit shop, :feeder, 6, (96, 72))
  expect shop.link() is none
  dab(edit shop, :casting, 20, (2, 2))
  expect look_alike(opened(shop), shop) and shows(opened(shop), :casting, (3, 3))
}

test "a link leaves no pour and no marks, even if it's of the mold that's on the bench" {
  set_time_limit(240s)
  var shop = opened(drawn(necked_ball))
  pour_until_solid(edit shop)
  if each(false, true) { dab(edit shop, :chill, 6, (20, 20)) }
  expect drawn_cavities(shop).any(it => it > 0) and not shop.report().pins.is_empty()

  shop.obey(:open_link(link_to(drawn(necked_ball))))
  expect look_alike(shop, drawn(necked_ball)) and shop.slider() is none
  expect shop.report().pins == [] and shop.report().spots == []
}

test "opening a link, drawing on it and undoing all leave her drawing as it was" {
  var shop = foundry.open(:blank)
  dab(edit shop, :casting, 10, (30, 30))
  (hers, saved) = (link_to(shop), shop.take_unsaved())
  shop.obey(:open_link(link_to(drawn(necked_ball))))
  dab(edit shop, :chill, 6, (96, 116))
  expect shows(opened(shop), :chill, (96, 119)) and shop.take_unsaved() is none

  // Undo goes back through the changed mold, and the mold as it came, to hers.
  shop.obey(:choose(:blank))
  expect link_to(shop) == hers
  shop.obey(:undo)
  expect shows(shop, :chill, (96, 119))
  shop.obey(:undo)
  expect look_alike(shop, drawn(necked_ball))
  shop.obey(:undo)
  expect shop.report().pattern == :blank and link_to(shop) == hers
  expect saved is not none and shop.take_unsaved() is none
}
