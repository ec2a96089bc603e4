// The list of why each hollow starved, and the chokes.
import /site/src/entries { Entry }
import /site/src/foundry { Foundry }
import /site/src/grid
import /site/src/mold { Mold }
import /site/src/page/words
import /site/src/shapes { box }
import ../helpers/drawings { necked_ball }
import ../helpers/working {
  choke_rows, dab, draw, drawn, holding, pour, run_to, solid, whole_mm, wind, wind_to,
}

// The size in whole square millimeters, the share that was solid, and the cause.
fn told(shop: Foundry) -> List<(Int, Int, Text)> {
  shop.report().entries
    .map(it => (whole_mm(it.specks), it.percent_solid, "{words.cause_name(it.cause)}"))
}

fn choke_of(entry: Entry) -> (Int, Int) {
  choke = entry.cause.choke() else panic("it has no choke")
  (grid.column(choke.at), grid.row(choke.at))
}

test "the dumbbell's path closed in the bar, and its entry leads to the last moment it was fed" {
  set_time_limit(120s)
  var shop = solid(:dumbbell)
  [entry] = shop.report().entries else panic("there should be one entry")
  expect told(shop) == [(113, 26, "Its path closed")] and choke_of(entry) == (95, 95)

  wind(edit shop, entry.last_fed)
  expect not shop.report().has_starved and shop.report().entries == [entry]
  shop.step()
  expect shop.report().hollows.size == 1
}

// It's cut off when there are three ticks to a moment.
test "the ingot's feeder ran short, at the joint" {
  set_time_limit(120s)
  var shop = solid(:ingot)
  entry = shop.report().entries[0]
  expect told(shop) == [(30, 93, "Its feeder ran short")] and choke_of(entry).1 == 51

  wind(edit shop, entry.last_fed)
  expect shop.report().hollows == []
  shop.step()
  expect shop.report().hollows.size == 1
}

test "the flywheel's hub comes first, and then its rim, but none of its pinholes" {
  set_time_limit(120s)
  shop = solid(:flywheel)
  expect told(shop)[0] == (54, 47, "Its path closed") and told(shop).size == 5
  for rim in told(shop)[1..] { expect rim == (4, 75, "Its path closed") }
  expect choke_of(shop.report().entries[0]) == (95, 59) and shop.report().spots.size > 4
}

test "the anvil's entry goes if she rigs it before it was cut off, and stays if she's later" {
  set_time_limit(240s)
  (percent, is_kept) = each((30, false), (70, true))
  var shop = solid(:anvil)
  listed = shop.report().entries
  expect told(shop) == [(33, 63, "Its path closed")] and choke_of(listed[0]) == (105, 87)

  wind_to(edit shop, percent)
  expect shop.report().entries == listed
  draw(edit shop, :insulation, 12, (96, 86), (114, 86))
  expect shop.report().entries == if is_kept { listed } else { [] }
  dab(edit shop, :feeder, 6, (30, 25))
  expect shop.report().entries == []
}

test "hollows that are cut off together are listed larger first, and only the twelve with labels" {
  var mold = Mold()
  for k, length in [F32(9), 30, 7, 8, 12, 40, 11, 25, 10, 13, 14, 15, 16, 17, 18] {
    mold.paint(box(20, 10 + 5 * F32(k), 20 + length, 11 + 5 * F32(k)), :casting)
  }

  var shop = holding(mold)
  shop.obey(:pour(1))
  expect shop.report().entries == []
  pour(edit shop)
  listed = shop.report().entries
  expect listed.map(it => it.specks / 480) == [40, 30, 25, 18, 17, 16, 15, 14, 13, 12, 11, 10]
  expect listed.all(it => (it.cause, it.percent_solid, it.last_fed) == (:never_fed, 0, 0))
}

test "a small hollow that's cut off sooner is listed before a large one" {
  var shop = drawn(necked_ball)
  dab(edit shop, :casting, 4, (30, 90))
  pour(edit shop)
  run_to(edit shop, 40)

  // The small ball is 2% of the metal, and is solid by the time that the neck gives out.
  expect told(shop) == [(3, 0, "Never touched a feeder"), (57, 31, "Its path closed")]
}

test "a choke has its entry's number, and is shown while she's wound back" {
  var shop = drawn(necked_ball)
  dab(edit shop, :casting, 4, (30, 90))
  pour(edit shop)
  run_to(edit shop, 40)
  wind(edit shop, 0)
  expect choke_rows(shop) == [(2, 69)]
  dab(edit shop, :chill, 4, (20, 20))
  expect choke_rows(shop) == []
}
