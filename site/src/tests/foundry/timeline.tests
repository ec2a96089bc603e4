// Winding a pour back, and trying again from there.
import /site/src/foundry { Foundry }
import /site/src/mold { Material }
import ../helpers/drawings { anvil_rigging, necked_ball }
import ../helpers/sketch { at }
import ../helpers/working {
  catch_up, chilled_midway, dab, draw, draw_all, drawn, drawn_cavities, headline, passes_at, pour,
  pour_until_solid, run_to, shows, slider, solid, wind, wind_to,
}

test "the dumbbell is as it was at any moment, and ends the same when it's replayed from the start" {
  set_time_limit(240s)
  var shop = foundry.open(:dumbbell)
  pour(edit shop)
  seen = List.filled_by(20, _ => {
    sight = (slider(shop).moment, shop.report(), shop.snapshot())
    for _ in 0..97 { shop.step() }
    sight
  })

  run_to(edit shop, 100)
  (latest, end, cells) = (slider(shop).latest, shop.report(), shop.snapshot().cells)
  for k in [7, 19, 1, 12, 13, 5, 0] {
    (moment, report, snapshot) = seen[k]
    wind(edit shop, moment)
    expect shop.snapshot() == snapshot and slider(shop).latest == latest
    expect shop.report().ledger == report.ledger and shop.report().hollows == report.hollows
  }

  expect shop.report().ledger.solid == 0 and headline(shop) == "Fed so far"
  run_to(edit shop, 100)
  expect shop.report() == end and shop.snapshot().cells == cells and slider(shop).latest == latest
}

test "a replay goes on past the latest moment, and ends as it would have" {
  set_time_limit(120s)
  var wound = drawn(necked_ball), straight = drawn(necked_ball)
  pour(edit wound)
  run_to(edit wound, 40)
  wind_to(edit wound, 10)
  run_to(edit wound, 100)
  pour_until_solid(edit straight)
  expect wound.snapshot() == straight.snapshot() and slider(wound) == slider(straight)
}

test "the anvil is saved by rigging it at 30%, and its earlier moments stay as they were" {
  set_time_limit(240s)
  var shop = solid(:anvil)
  expect headline(shop) == "Scrap: 1 pocket starved"
  wind_to(edit shop, 10)
  (early, picture) = (slider(shop).moment, shop.snapshot())

  wind_to(edit shop, 30)
  draw_all(edit shop, anvil_rigging)
  expect slider(shop).moment == slider(shop).latest and slider(shop).percent_solid == 30
  expect shows(shop, :insulation, (90, 86)) and shows(shop, :chill, (100, 136))
  run_to(edit shop, 100)
  expect headline(shop).starts_with("Sound")

  wind(edit shop, early)
  expect shop.snapshot() == picture and shows(shop, :sand, (90, 86))
}

test "at 70% it's too late for the anvil, and a new feeder empties the mold but leaves its marks" {
  set_time_limit(240s)
  var shop = solid(:anvil)
  sizes = shop.report().hollows.map(it => it.specks)
  wind_to(edit shop, 70)
  draw_all(edit shop, anvil_rigging)
  run_to(edit shop, 100)
  expect headline(shop) == "Scrap: 1 pocket starved"
  expect shop.report().hollows.map(it => it.specks) == sizes

  dab(edit shop, :feeder, 6, (30, 25))
  expect shop.report().stage == :empty and shop.slider() is none
  expect (drawn_cavities(shop).sum() - 33).abs() < 1
}

test "a chill that she added along the way comes back at the same moment, and stays kept" {
  set_time_limit(120s)
  var (shop, chilled_at) = chilled_midway()
  end = shop.snapshot()
  wind_to(edit shop, 20)
  while slider(shop).moment < chilled_at {
    expect shows(shop, :sand, (96, 116))
    shop.step()
  }

  expect shows(shop, :chill, (96, 116))
  run_to(edit shop, 100)
  expect shop.snapshot() == end and shop.take_unsaved() is none

  wind_to(edit shop, 20)
  pour(edit shop)
  expect shows(shop, :chill, (96, 116)) and slider(shop).latest == 0
}

// What's at the chill's place and at the insulation's, in the picture and in what's to be saved.
fn expect_rigging(edit shop: Foundry, below: Material, beside: Material) {
  expect shows(shop, below, (96, 116)) and shows(shop, beside, (70, 90))
  kept = shop.take_unsaved()?.mold() else panic("there's nothing to save")
  expect (kept.materials[at(96, 116)], kept.materials[at(70, 90)]) == (below, beside)
  expect slider(shop).percent_solid == 20 and slider(shop).moment == slider(shop).latest
}

test "a stroke drops later rigging unless it changes nothing, and Undo brings back only the mold" {
  set_time_limit(120s)
  var (shop, _) = chilled_midway()
  latest = slider(shop).latest
  wind_to(edit shop, 20)
  for place in [(20, 20), (96, 118)] { dab(edit shop, :eraser, 6, place) }
  expect slider(shop).latest == latest and shop.take_unsaved() is none

  dab(edit shop, :insulation, 6, (70, 90))
  expect_rigging(edit shop, :sand, :insulation)
  shop.obey(:undo)
  expect_rigging(edit shop, :chill, :sand)
}

test "Undo drops later moments though the mold that's shown stays the same" {
  set_time_limit(120s)
  var (shop, _) = chilled_midway()
  wind_to(edit shop, 20)
  shop.obey(:undo)
  expect_rigging(edit shop, :sand, :sand)
}

test "the same chill placed sooner drops later moments, and one Undo takes it away" {
  set_time_limit(120s)
  var (shop, _) = chilled_midway()
  wind_to(edit shop, 20)
  dab(edit shop, :chill, 6, (96, 116))
  expect_rigging(edit shop, :chill, :sand)
  shop.obey(:undo)
  expect_rigging(edit shop, :sand, :sand)
}

test "with nothing to take back, Undo drops nothing, and nor does Clear under a pattern" {
  var shop = foundry.open(:bell)
  pour(edit shop)
  for _ in 0..9 { shop.step() }
  wind(edit shop, 4)
  for order in [foundry.Order.undo, :clear, :release, :wind(10)] { shop.obey(order) }
  expect (slider(shop).moment, slider(shop).latest) == (4, 9)
}

test "an Undo that changes nothing at the solid end leaves the casting there" {
  set_time_limit(120s)
  var shop = foundry.open(:ingot)
  for order in [foundry.Order.cure, :exhibit(:ingot, false)] { shop.obey(order) }
  pour_until_solid(edit shop)
  shop.obey(:undo)
  expect shop.report().stage == :solid and not shop.report().can_undo
}

test "a chill empties the mold once she has wound forward to the solid end again" {
  set_time_limit(120s)
  var (shop, _) = chilled_midway()
  wind_to(edit shop, 20)
  shop.obey(:wind(slider(shop).latest))
  dab(edit shop, :chill, 6, (20, 20))
  expect shop.report().stage == :empty
}

type Next = run_on | wind_again | empty

test "a stroke counts from the slider's moment, though the metal hasn't caught up" {
  set_time_limit(240s)
  next = each(Next.run_on, :wind_again, :empty)
  pictures = [true, false].map(waits => {
    var (shop, _) = chilled_midway()
    shop.obey(:wind(239))
    expect shop.is_catching_up()
    if waits { catch_up(edit shop) }
    dab(edit shop, :insulation, 6, (70, 90))
    expect shows(shop, :insulation, (70, 90)) and slider(shop).latest == 239
    match next {
      :run_on => run_to(edit shop, 100)
      :wind_again => {
        wind(edit shop, 10)
        dab(edit shop, :feeder, 6, (30, 25))
      }
      :empty => dab(edit shop, :feeder, 6, (30, 25))
    }

    shop.snapshot()
  })

  expect pictures[0] == pictures[1]
}

test "only the solid end is etched, and it's etched again after a replay" {
  set_time_limit(120s)
  var (shop, _) = chilled_midway()
  for _ in 0..100 { shop.step() }
  latest = slider(shop).latest
  etched = [latest - 1, latest, latest - 1].map(moment => {
    wind(edit shop, moment)
    shop.snapshot().etched
  })

  shop.step()
  expect etched == [0, 1, 0] and shop.report().stage == :solid and shop.snapshot().etched == 0
}

test "a stroke that's undone at once leaves a good pour as it was, and so does a replay" {
  set_time_limit(240s)
  var shop = foundry.open(:your_own)
  dab(edit shop, :casting, 15, (96, 90))
  draw(edit shop, :feeder, 10, (96, 40), (96, 68))
  pour_until_solid(edit shop)
  (end, cells) = (shop.report(), shop.snapshot().cells)
  expect passes_at(shop, 45)

  wind_to(edit shop, 60)
  draw(edit shop, each(:insulation, :chill), 20, (96, 40), (96, 68))
  shop.obey(:undo)
  expect slider(shop).percent_solid == 60 and slider(shop).moment == slider(shop).latest
  for _ in 0..2 {
    run_to(edit shop, 100)
    expect shop.report().ledger == end.ledger
    expect shop.report() == end and shop.snapshot().cells == cells
    wind(edit shop, 0)
  }
}
