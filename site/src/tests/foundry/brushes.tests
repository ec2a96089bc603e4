// What each brush covers, and where Erase has to start if it's to take the casting.
import shading { vec2 }
import /site/src/drafting { Brush, Draft, Drafting, Tool }
import /site/src/foundry { Foundry, mold_in }
import /site/src/mold { Material, Mold }
import /site/src/shapes { box }
import ../helpers/drawings { fed_ball, missed_strip }
import ../helpers/working { dab, draw, draw_all, drawn, passes_at, pour_until_solid }

test "chills and insulation cover each other, a feeder covers both, and casting covers a feeder" {
  var shop = foundry.open(:your_own)
  areas_after = [Tool.chill, :insulation, :chill, :feeder, :casting].map(tool => {
    dab(edit shop, tool, 10, (96, 72))
    [Material.chill, :insulation, :feeder, :casting].map(
      material => mold_in(shop).materials.count(it => it == material)
    )
  })

  expect areas_after
    == [[400, 0, 0, 0], [84, 316, 0, 0], [400, 0, 0, 0], [84, 0, 316, 0], [84, 0, 0, 316]]
}

// ## Erase

fn areas(shop: Foundry) -> (Int, Int) { (shop.report().casting_area, shop.report().feeder_area) }

test "a large eraser that starts beside a missed strip takes it, and one on a feeder spares it" {
  set_time_limit(120s)
  var shop = drawn(fed_ball)
  (ball, feeder) = areas(shop)
  draw_all(edit shop, missed_strip)
  draw(edit shop, :eraser, 20, (140, 48), (140, 112))
  expect areas(shop) == (ball + 64, feeder)
  draw(edit shop, :eraser, 20, (136, 48), (136, 112))
  expect areas(shop) == (ball, feeder)

  pour_until_solid(edit shop)
  expect shop.report().ledger.poured == 1_341_120
  expect passes_at(shop, 25)

  dab(edit shop, :eraser, 6, (60, 74))
  expect areas(shop).0 == ball and areas(shop).1 < feeder
}

// The cell of casting is by the rim, so that some of the starts are at the grid's edge. Her latest
// mold has other rigging than the one that's shown, as it may while she's wound back.
test "it takes the casting just when it starts on it, or on bare sand within two cells each way" {
  (x, y, under) = (each(0..7), each(0..7), each(Material.sand, :insulation, :chill, :feeder))
  [shown, latest] = [under, if under == :sand { Material.chill } else { :sand }].map(material => {
    var mold = Mold()
    mold.paint(box(3, 3, 4, 4), :casting)
    mold.paint(box(0, 0, 9, 9), material)
    mold
  }) else panic("there are two")

  var tab = Drafting(:your_own)
  tab.load(Draft { pattern: :your_own, mold: latest })
  tab.press(vec2(F32(x), F32(y)) + each(F32(0), 0.99), Brush { tool: :eraser, radius: 9 }, shown)
  is_bare = under == :sand or x < 3 or y < 3
  takes = (x, y) == (3, 3) or (is_bare and 1 <= x <= 5 and 1 <= y <= 5)
  expect tab.draft().mold.materials.has(:casting) != takes
}
