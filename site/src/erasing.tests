// Where an Erase stroke has to start, if it's to take the casting.
import ./foundry { Foundry }
import ./page/words
import ./working { dab, draw, pour, run_to }

fn areas(shop: Foundry) -> (Int, Int) { (shop.report().casting_area, shop.report().feeder_area) }

test "a large eraser that starts beside a missed strip takes it, and one on a feeder spares it" {
  set_time_limit(120s)
  var shop = foundry.open(:blank)
  dab(edit shop, :casting, 15, (60, 90))
  draw(edit shop, :feeder, 20, (60, 40), (60, 64))
  (ball, feeder) = areas(shop)
  draw(edit shop, :casting, 6, (140, 50), (140, 110))
  draw(edit shop, :eraser, 6, (141, 48), (141, 112))
  draw(edit shop, :eraser, 20, (140, 48), (140, 112))
  expect areas(shop) == (ball + 64, feeder)
  draw(edit shop, :eraser, 20, (136, 48), (136, 112))
  expect areas(shop) == (ball, feeder)

  pour(edit shop)
  run_to(edit shop, 100)
  expect shop.report().ledger.poured == 1_341_120
  expect words.verdict(shop.report()).detail.starts_with("The casting is 25% of the mold.")

  dab(edit shop, :eraser, 6, (60, 74))
  expect areas(shop).0 == ball and areas(shop).1 < feeder
}
