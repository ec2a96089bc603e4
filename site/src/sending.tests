// One foundry's mold goes to another by a link.
import ./cell { room }
import ./foundry { Foundry }
import ./page/words
import ./tests/helpers/working {
  dab, draw, drawn_cavities, necked_ball, pour, run_to, shows, slider, wind_to,
}

fn link_to(shop: Foundry) -> Text { shop.link() else panic("there's no link") }

// A new foundry that has opened this one's link.
fn opened(sender: Foundry) -> Foundry {
  var shop = foundry.open(:dumbbell)
  shop.obey(:open_link(link_to(sender)))
  shop
}

fn look_alike(a: Foundry, b: Foundry) -> Bool { a.snapshot().cells == b.snapshot().cells }

fn finish(edit shop: Foundry) {
  pour(edit shop)
  run_to(edit shop, 100)
}

test "a rigged anvil opens as an anvil with both strokes, and passes" {
  set_time_limit(240s)
  var sender = foundry.open(:anvil)
  draw(edit sender, :insulation, 12, (96, 86), (114, 86))
  draw(edit sender, :chill, 8, (65, 131), (145, 131))
  var shop = opened(sender)
  expect look_alike(shop, sender) and shop.report().pattern == :anvil and not shop.report().can_undo

  finish(edit shop)
  said = words.verdict(shop.report())
  expect shop.report().ledger.poured == 3_185_280
  expect said.tone == :good and said.detail.starts_with("The casting is 80% of the mold.")
}

test "one that was made under Your own has no lesson or cure, and starves as it did there" {
  set_time_limit(240s)
  var shop = opened(necked_ball())
  shop.obey(:cure)
  expect look_alike(shop, necked_ball()) and words.lesson(shop.report().pattern) is none

  finish(edit shop)
  expect shop.report().ledger.poured == 1_352_640
  expect shop.report().entries
      .map(it => ((it.specks + room / 2) / room, words.cause_name(it.cause)))
    == [(57, "Its path closed")]
}

test "the link is of her latest mold, though she has wound back to before a chill" {
  set_time_limit(240s)
  var shop = necked_ball()
  pour(edit shop)
  run_to(edit shop, 50)
  dab(edit shop, :chill, 6, (96, 116))
  run_to(edit shop, 100)
  wind_to(edit shop, 20)
  expect shows(shop, :sand, (96, 119)) and shows(opened(shop), :chill, (96, 119))
}

test "there's no link without a casting, and one that the edge has clipped opens the same" {
  var shop = foundry.open(:blank)
  expect shop.link() is none
  dab(edit shop, :feeder, 6, (96, 72))
  expect shop.link() is none
  dab(edit shop, :casting, 20, (2, 2))
  expect look_alike(opened(shop), shop) and shows(opened(shop), :casting, (3.5, 3.5))
}

test "a link leaves no pour and no marks, even if it's of the mold that's on the bench" {
  set_time_limit(240s)
  var shop = opened(necked_ball())
  finish(edit shop)
  if each(false, true) { dab(edit shop, :chill, 6, (20, 20)) }
  expect drawn_cavities(shop).any(it => it > 0) and not shop.report().pins.is_empty()

  shop.obey(:open_link(link_to(necked_ball())))
  expect look_alike(shop, necked_ball()) and shop.slider() is none
  expect shop.report().pins == [] and shop.report().spots == []
}

test "opening a link, drawing on it and undoing all leave her drawing as it was" {
  var shop = foundry.open(:blank)
  dab(edit shop, :casting, 10, (30, 30))
  (hers, saved) = (link_to(shop), shop.take_unsaved())
  shop.obey(:open_link(link_to(necked_ball())))
  dab(edit shop, :chill, 6, (96, 116))
  expect shows(opened(shop), :chill, (96, 119)) and shop.take_unsaved() is none

  // Undo goes back through the changed mold, and the mold as it came, to hers.
  shop.obey(:choose(:blank))
  expect link_to(shop) == hers
  shop.obey(:undo)
  expect shows(shop, :chill, (96, 119))
  shop.obey(:undo)
  expect look_alike(shop, necked_ball())
  shop.obey(:undo)
  expect shop.report().pattern == :blank and link_to(shop) == hers
  expect saved is not none and shop.take_unsaved() is none
}
