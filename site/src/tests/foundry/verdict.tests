// What scraps a casting, and what she's told of it.
import shading { vec2 }
import /site/src/cell { room }
import /site/src/foundry { Foundry, metal_in }
import /site/src/mold { Mold }
import /site/src/page/words
import /site/src/report { Ledger }
import /site/src/shapes { box }
import ../helpers/drawings { fan, strips }
import ../helpers/working { drawn, expect_end, holding, poured, poured_unfed_ball, run_for }

test "a pour is reported from the first liquid to the last hollow" {
  var shop = poured_unfed_ball()
  start = shop.report()
  expect start.stage == :freezing
    and start.ledger == Ledger { poured: 316 * 480, liquid: 316 * 480 }
  expect start.hollows.map(it => (it.specks, it.is_frozen)) == [(316 * room / 16, false)]

  run_for(edit shop, 700)
  end = shop.report()
  expect end.stage == :solid and end.ledger.solid == 316 * 480
  expect (end.ledger.casting_cavity, end.ledger.feeder_cavity) == (316 * room / 16, 0)
  expect end.hollows is [hollow] and hollow.is_frozen and (hollow.top - vec2(50, 44)).length() < 5
}

// The verdict, and the size of each label in specks.
fn judged(shop: Foundry) -> (Text, List<Int>) {
  latest = shop.report()
  (words.verdict(latest).headline, latest.hollows.map(it => it.specks))
}

test "half a square millimeter is labeled and scraps the casting, and less doesn't" {
  var under = poured(holding(strips([7]))), exact = poured(holding(strips([8])))
  expect judged(under) == ("Only pinholes so far", [])
  expect judged(exact) == ("1 pocket cut off", [3840])

  run_for(edit under, 200)
  run_for(edit exact, 200)
  expect judged(under) == ("Sound, but for pinholes", [])
  expect judged(exact) == ("Scrap: 1 pocket starved", [3840])
  expect under.report().ledger.casting_cavity == 3360
}

test "pinholes scrap the casting once they total a square millimeter, and get no labels" {
  (lengths, warning, verdict, cells): (List<F32>, Str, Str, Int) = each(
    ([7, 7, 1], "Only pinholes so far", "Sound, but for pinholes", 15),
    ([7, 7, 2], "Too many pinholes", "Scrap: too many pinholes", 16),
    ([7, 7, 7], "Too many pinholes", "Scrap: too many pinholes", 21),
  )
  var shop = poured(holding(strips(lengths)))
  expect judged(shop) == (warning, [])
  run_for(edit shop, 200)
  expect judged(shop) == (verdict, [])
  expect shop.report().ledger.casting_cavity == cells * 480
}

test "a hollow takes precedence over the pinholes beside it, but the ledger counts them all" {
  var mixed = poured(holding(strips([7, 9, 7])))
  expect judged(mixed) == ("1 pocket cut off", [4320])
  run_for(edit mixed, 200)
  expect judged(mixed) == ("Scrap: 1 pocket starved", [4320])
  expect mixed.report().ledger.casting_cavity == 23 * 480
  expect mixed.report().hollows[0].top.y == 30.5
}

test "a fan of thin bars is scrap whatever its grains, and mostly for its pinholes" {
  set_time_limit(720s)
  var shop = drawn(fan), headlines = List<Text>()
  for seed in [u32(1), 2, 3, 3008, 999_999] {
    shop.obey(:pour(seed))
    expect_end(edit shop, 60)
    expect 2.15 < F64(shop.report().ledger.casting_cavity) / room < 2.65
    headlines.push(judged(shop).0)
  }

  expect headlines.all(it => it.starts_with("Scrap"))
  expect headlines.count(it => it == "Scrap: too many pinholes") >= 3
}

test "a pocket that leaves two hollows isn't told as one hollow" {
  var mold = Mold()
  for x in [F32(30), 70] { mold.paint(shapes.disk(vec2(x, 50), 10), :casting) }
  mold.paint(box(30, 48, 70, 52), :casting)
  var shop = poured(holding(mold))
  run_for(edit shop, 700)

  // Each ball is hollow, and there's a sound stretch of metal between them.
  hollow = [box(20, 40, 38, 60), box(38, 40, 42, 60), box(62, 40, 80, 60)].map(
    area => area.places().sum(at => metal_in(shop).melt.cells[at].cavity) / room
  )
  expect hollow[0] > 15 and hollow[1] == 0 and hollow[2] > 15
  expect judged(shop) == ("Scrap: 1 pocket starved", [712 * 480])
}

test "the flywheel's cure passes with no labels, and each of its pinholes has a spot" {
  set_time_limit(120s)
  var shop = foundry.open(:flywheel)
  shop.obey(:cure)
  shop.obey(:pour(1))
  expect_end(edit shop, 60)
  expect judged(shop) == ("Sound, but for pinholes", [])
  expect words.square_mm(shop.report().ledger.casting_cavity) == "0.4 mm²"

  shown = shop.snapshot().spots
  expect shown.size == metal_in(shop).feeding.starvations.size and shown.all(it => it.is_pinhole)
}
