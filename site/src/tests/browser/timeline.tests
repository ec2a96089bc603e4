// The timeline's slider.
import test_tabs { css, wait }
import /site/src/mold { Mold }
import /site/src/shapes { box }
import ../helpers/browsing {
  canvas, drops_solid, figures, is_on, is_touring, latest_moment, let_pass, moment, open_on_phone,
  open_page, percent_solid, pour_drawing, stroke_at, wound_before_chill,
}
import ../helpers/colors { color, is_molten, is_sand, is_steel, is_wool }

with test_tabs

test "the slider comes once the mold is full, follows the pour, and winds it back as it was" {
  set_time_limit(720s)
  tab = open_page()
  picture = tab.bounding_box(canvas)
  expect tab.is_visible("Pouring") and not tab.is_visible("Timeline")
  wait(4s)
  (early, ledger, said) = (moment(tab), figures(tab), percent_solid(tab))
  expect early > 150 and latest_moment(tab) == early and tab.bounding_box(canvas) == picture
  solid = ledger[1].replace(",", "").to_int() else panic("that's not a number")
  expect said == 100 * solid / 3_546_240
  expect tab.attribute("Timeline", "aria-valuetext") == "{said}% solid"

  tab.click("Fast forward")
  wait(7s)
  (end, last) = (figures(tab), moment(tab))
  expect tab.is_visible("Scrap: 1 pocket starved") and percent_solid(tab) == 100
  expect is_touring(tab) and not is_on(tab, "Pause")

  tab.type("Timeline", "{early}")
  let_pass(tab, 1s)
  expect is_on(tab, "Pause") and not is_touring(tab)
  expect (moment(tab), figures(tab), percent_solid(tab)) == (early, ledger, said)
    and latest_moment(tab) == last
  expect tab.is_visible("Fed so far") and tab.count(css(".hollow-label")) == 0
  expect is_molten(color(tab, 142, 96)) and tab.is_disabled("Undo")

  tab.click("Fast forward")
  wait(7s)
  expect figures(tab) == end and moment(tab) == last
}

test "the slider works by keys, by pointer and by touch, with a phone's picture in view" {
  set_time_limit(720s)
  tab = open_on_phone(height: 640)
  wait(6s)
  tab.press_in("Timeline", "left")
  wait(500ms)
  last = latest_moment(tab)
  expect is_on(tab, "Pause") and moment(tab) == last - 1
  for (key, expected) in [("home", 0), ("right", 1), ("end", last)] {
    tab.press(key)
    wait(500ms)
    expect moment(tab) == expected
  }

  tab.press("k")
  expect not is_on(tab, "Pause")
  tab.press("k")

  tab.scroll_by(css("aside h1"), 0.0, 2000.0)
  track = tab.bounding_box(css(".timeline input"))
  expect tab.bounding_box(css("aside h1")).y < 200.0 and tab.bounding_box(canvas).y == 0.0
  expect track.y == 270.0 and track.width > 170.0 and track.height >= 44.0

  tab.point_at("Timeline", track.width - 8.0, 22.0)
  tab.pointer_down()
  tab.point_at("Timeline", track.width / 2.0, 22.0)
  tab.pointer_up()
  wait(500ms)
  expect (moment(tab) - last / 2).abs() < 5

  tab.finger_down("Timeline", track.width / 2.0, 22.0)
  tab.finger_move("Timeline", 0.0, 22.0)
  tab.finger_up()
  wait(500ms)
  expect moment(tab) == 0 and drops_solid(tab) == "0"
}

test "a reload while she's wound back keeps her latest mold, and not the pour" {
  set_time_limit(720s)
  tab = wound_before_chill()
  tab.reload()
  tab.click("Your own")
  let_pass(tab, 0s)
  expect is_steel(color(tab, 96, 119)) and not tab.is_visible("Timeline")
}

test "a stroke while she's wound back ends the slider there, and is what's kept until Undo" {
  set_time_limit(720s)
  tab = wound_before_chill()
  (last, with_chill) = (latest_moment(tab), tab.stored(:local, "drawing"))
  stroke_at(tab, "Erase", (20, 20))
  let_pass(tab, 0s)
  expect latest_moment(tab) == last and tab.stored(:local, "drawing") == with_chill

  stroke_at(tab, "Insulate", (70, 90))
  let_pass(tab, 0s)
  kept = tab.stored(:local, "drawing") else ""
  expect kept.contains("iii") and not kept.contains("ccc") and latest_moment(tab) == moment(tab)
  expect is_wool(color(tab, 69, 90)) and is_sand(color(tab, 96, 119))

  tab.click("Undo")
  let_pass(tab, 0s)
  expect tab.stored(:local, "drawing") == with_chill and percent_solid(tab) == 20
  expect is_steel(color(tab, 96, 119)) and is_sand(color(tab, 67, 90))
  expect latest_moment(tab) == moment(tab) and is_on(tab, "Pause")
}

test "one of the longest pours settles where she lets go of the slider, in under 200 MB" {
  set_time_limit(900s)
  var block = Mold()
  block.paint(box(20, 40, 172, 124), :casting)
  block.paint(box(20, 20, 172, 40), :feeder)
  block.paint(box(0, 0, 192, 144), :insulation)
  tab = open_page()
  pour_drawing(tab, block)
  var seen = List<(Int, List<Text>)>()
  while not tab.is_visible("100% solid") {
    wait(1s)
    seen.push((moment(tab), figures(tab)))
    expect seen.size < 60
  }

  expect moment(tab) > 9000 and 50_000_000 < tab.memory() < 200_000_000
  width = tab.bounding_box(css(".timeline input")).width
  tab.point_at("Timeline", width - 8.0, 22.0)
  tab.pointer_down()
  for along in [0.1, 0.9, 0.3, 0.8, 0.02, 0.97, 0.6] {
    tab.point_at("Timeline", along * width, 22.0)
  }

  tab.pointer_up()
  let_go = moment(tab)
  wait(2s)
  expect moment(tab) == let_go and 45 < percent_solid(tab) < 60
  expect drops_solid(tab).replace(",", "").to_int().map(it => 100 * it / 7_587_840)
    == percent_solid(tab)

  for (earlier, ledger) in [seen[17], seen[3]] {
    tab.type("Timeline", "{earlier}")
    wait(2s)
    expect figures(tab) == ledger
  }
}
