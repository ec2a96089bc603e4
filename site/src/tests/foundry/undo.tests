// What Undo goes back to. drafting.tests has more on two tabs, and timeline.tests on a pour that's
// wound back.
import /site/src/foundry { Foundry, mold_in, drawing_in }
import /site/src/kept { Kept }
import /site/src/mold { Mold }
import /site/src/patterns { Pattern }
import /site/src/tour { Tour }
import ../helpers/drawings { necked_ball }
import ../helpers/working {
  dab, drawn, headline, mold_of, pour, poured, poured_unfed_ball, run_to, shows, slider,
}

test "undoing the choice of a pattern brings back the one before, by name too" {
  var shop = foundry.open(:bell)
  shop.obey(:choose(:anvil))
  shop.obey(:cure)
  expect mold_in(shop) == Pattern.anvil.cured()
  shop.obey(:undo)
  shop.obey(:undo)
  expect shop.report().pattern == :bell and mold_in(shop) == Pattern.bell.mold()
}

test "Undo takes back the tour and then Clear, a step at a time" {
  var shop = poured_unfed_ball()
  drawing = mold_in(shop)
  shop.obey(:clear)
  shop.obey(:exhibit(:bell, false))
  shop.obey(:undo)
  expect shop.report().pattern == :your_own and mold_in(shop) == Mold()
  shop.obey(:undo)
  expect mold_in(shop) == drawing and drawing_in(shop) == drawing
}

test "Undo brings back another tab's drawing, if she has cleared it from a bench that was blank" {
  var shop = foundry.open(:your_own)
  drawing = mold_in(poured_unfed_ball())
  shop.obey(:recall(Kept.of(drawing)))
  expect mold_in(shop) == Mold() and shop.take_unsaved() is none
  shop.obey(:clear)
  expect shop.take_unsaved() == Kept.of(Mold())
  shop.obey(:undo)
  expect mold_in(shop) == drawing and shop.take_unsaved() == Kept.of(drawing)
}

test "Undo goes back fifty steps, and no further" {
  var shop = foundry.open(:your_own), undos = 0
  for k in 0..52 {
    dab(edit shop, :casting, 2, (10 + 10 * (k % 13), 10 + 10 * (k / 13)))
  }

  expect shop.report().casting_area == 624
  while shop.report().can_undo {
    shop.obey(:undo)
    undos += 1
  }

  expect undos == 50 and shop.report().casting_area == 24
  expect shows(shop, :casting, (10, 10)) and shows(shop, :casting, (20, 10))
}

// ## During a pour

fn cure_undone_at_a_tenth(pattern: Pattern) -> Foundry {
  var shop = foundry.open(pattern)
  shop.obey(:cure)
  pour(edit shop)
  run_to(edit shop, 10)
  shop.obey(:undo)
  expect mold_in(shop) == pattern.mold()
  shop
}

test "a pour carries on through the Undo of a cure that's only chills and insulation" {
  set_time_limit(120s)
  var shop = cure_undone_at_a_tenth(:anvil)
  expect slider(shop).percent_solid == 10
  expect shows(shop, :sand, (90, 86)) and shows(shop, :sand, (100, 136))
  run_to(edit shop, 100)
  expect headline(shop) == "Scrap: 1 pocket starved"
}

test "the Undo of a cure that's a feeder empties the mold" {
  expect cure_undone_at_a_tenth(:dumbbell).report().stage == :empty
}

test "a stroke of feeder empties the mold, though it's undone at once" {
  var shop = poured(drawn(necked_ball))
  run_to(edit shop, 10)
  dab(edit shop, :feeder, 6, (30, 25))
  shop.obey(:undo)
  expect mold_in(shop) == mold_of(necked_ball)
  expect shop.report().stage == :empty and shop.slider() is none
}

// ## After the tour

fn tour_for(edit shop: Foundry, edit tour: Tour, count: Int) {
  for _ in 0..count {
    shop.obey(tour.order())
    expect tour.admire(9.0)
  }
}

test "Undo brings back her drawing after the tour has run for half an hour" {
  var shop = foundry.open(:your_own), tour = Tour()
  dab(edit shop, :casting, 2, (10, 10))
  drawing = shop.report()
  tour_for(edit shop, edit tour, 60)
  while shop.report().can_undo and shop.report() != drawing { shop.obey(:undo) }
  expect shop.report() == drawing
}

type Stay = Int where 0 <= it <= 60
type Stays = List<Stay> where it.size <= 4

test "however long the tour runs between her strokes, it takes one step of Undo and loses none of them" (
  stays: Stays,
) {
  set_time_limit(360s)
  var shop = foundry.open(:your_own), tour = Tour(), drawings = List<List<F32>>()
  for k, stay in stays {
    dab(edit shop, :casting, 2, (150 + 10 * k, 10))
    drawings.push(shop.snapshot().cells)
    tour_for(edit shop, edit tour, stay)
  }

  // Between two of her drawings, there's at most the pattern that she drew the later one on.
  for drawing in reverse drawings {
    var undos = 0
    while shop.snapshot().cells != drawing {
      expect undos < if drawing == drawings[drawings.size - 1] { 1 } else { 2 }
      shop.obey(:undo)
      undos += 1
    }
  }
}
