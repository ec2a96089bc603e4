import test_tabs { BrowserTab, TestColor, css, open_tab, wait }
import ./tests/helpers/browsing {
  canvas, casting_cavity, drops_solid, figures, is_on, is_touring, let_pass, open_on_phone,
  open_page, point_at, pour_fast, scale, stroke, stroke_at,
}
import ./tests/helpers/colors {
  color, colors_across, is_cavity, is_dye, is_empty_casting, is_empty_feeder, is_hot_solid,
  is_molten, is_mote, is_sand, is_spark, is_spot, is_starved, is_steel, is_wool,
}

with test_tabs

test "the page opens by pouring a dumbbell, which freezes from the walls in" {
  set_time_limit(720s)
  tab = open_page()
  expect tab.is_visible("Pouring") and is_molten(color(tab, 142, 115))
  expect is_empty_casting(color(tab, 142, 76)) and is_molten(color(tab, 49.5, 6))
  expect [8.0, 9.0, 10.0].any(y => colors_across(tab, 36, 44, y).any(is_spark))

  let_pass(tab, 1500ms)
  expect is_sand(color(tab, 49.5, 7))

  // The saw line between the feeder and the ball is dashed.
  expect 1 < colors_across(tab, 45, 55, 67.1).count(it => not is_molten(it)) < 9
  expect is_molten(color(tab, 142, 96)) and is_molten(color(tab, 142, 120))
  expect is_molten(color(tab, 50, 19)) and is_wool(color(tab, 31, 45))
  expect is_sand(color(tab, 96, 75)) and is_sand(color(tab, 142, 40))

  let_pass(tab, 7s)
  expect is_hot_solid(color(tab, 50, 120)) and is_molten(color(tab, 50, 96))
  expect not is_molten(color(tab, 50, 19)) and is_molten(color(tab, 50, 30))
  expect [40.0, 48.0, 56.0].any(y => colors_across(tab, 36, 64, y).any(is_mote))

  // Along the front, dendrites alternate with the liquid between them.
  expect [113.0, 114.0, 115.0, 116.0, 117.0].sum(y => shores(colors_across(tab, 36, 64, y))) > 14
}

fn shores(colors: [TestColor]) -> Int {
  List
    .filled_by(colors.size - 1, k => is_molten(colors[k]) != is_molten(colors[k + 1]))
    .count(it => it)
}

test "the far ball is cut off, and is etched with just the hollow that was foretold" {
  set_time_limit(720s)
  tab = open_page()
  tab.click("Fast forward")
  let_pass(tab, 0s)
  expect tab.is_visible("Fed so far") and tab.texts(css(".mark")) == []

  let_pass(tab, 1s)
  expect is_starved(color(tab, 142, 96)) and is_molten(color(tab, 50, 96))
  expect tab.is_visible("1 pocket cut off") and tab.texts(css(".mark")) == ["Cut off"]

  // Its size varies a little with the grains, which are different in each pour.
  foretold = tab.texts(css(".verdict p"))[0]
    .replace("With no path to a feeder, ", "")
    .replace(" must end up hollow.", "")
  size = foretold.replace(" mm²", "").to_float() else panic("there's no figure in {foretold}")
  expect 110.0 < size < 116.0

  let_pass(tab, 6s)
  expect tab.is_visible("Scrap: 1 pocket starved")
    and tab.texts(css(".mark")) == ["{foretold} in all"]
  expect figures(tab)[..4] == ["3,546,240", "3,546,240", "0", "461.8 mm²"]
  expect casting_cavity(tab) == foretold and figures(tab)[4].starts_with("34")
  expect is_cavity(color(tab, 142, 80)) and is_cavity(color(tab, 50, 22))
  expect not is_cavity(color(tab, 50, 80))
  expect colors_across(tab, 130, 154, 80).any(is_dye)

  expect is_sand(color(tab, 80, 108))

  // The label stands just above the hollow, whose top is at about (142, 75).
  label = tab.bounding_box(css(".mark"))
  expect (label.x + label.width / 2.0 - 426.0).abs() < 15.0
    and 195.0 < label.y + label.height < 225.0

  // The grains are both blue and gold, and they shimmer when the lamp is moved.
  grains = colors_across(tab, 30, 70, 110)
  expect grains.count(it => it.b > it.r + 30) > 4 and grains.count(it => it.r > it.b + 30) > 4
  expect not grains.any(is_spot)
  tab.click("Pause")
  point_at(tab, (100, 60))
  let_pass(tab, 0s)
  lit = colors_across(tab, 30, 70, 110)
  expect List.filled_by(40, k => (lit[k].g - grains[k].g).abs()).count(it => it > 25) > 8

  // The ball's skin froze long before its middle.
  tab.click("Show the order of freezing")
  let_pass(tab, 0s)
  expect color(tab, 50, 123).g + 40 < color(tab, 50, 96).g
    and color(tab, 50, 123).b > color(tab, 50, 123).r

  // The hollow stays marked while the rigging is changed, until another pattern is chosen.
  stroke(tab, "Chill", (142, 128), (150, 128))
  let_pass(tab, 0s)
  expect tab.is_visible("The mold is empty") and colors_across(tab, 138, 146, 80).any(is_dye)
  tab.click("Bell")
  tab.click("Undo")
  let_pass(tab, 0s)
  expect is_empty_casting(color(tab, 142, 80))
}

test "a cure for the ingot freezes sound" {
  set_time_limit(720s)
  tab = open_page()
  tab.click("Ingot")
  tab.click("Show a cure")
  tab.click("Fast forward")
  let_pass(tab, 6s)
  expect tab.has_text(css(".verdict-good h2"), "Sound") and tab.texts(css(".mark")) == []
  expect casting_cavity(tab) == "0.0 mm²" and not is_cavity(color(tab, 96, 58))
}

test "left alone, the page goes on to the cure, and a stroke ends that tour" {
  set_time_limit(720s)
  tab = open_page()
  tab.click("Fast forward")
  let_pass(tab, 12s)
  expect is_touring(tab) and tab.is_visible("Scrap: 1 pocket starved")

  let_pass(tab, 4s)
  expect is_molten(color(tab, 142, 45)) and tab.is_visible("Fed so far")

  // A chill can be added without spoiling the pour.
  stroke(tab, "Chill", (96, 108), (100, 108))
  let_pass(tab, 0s)
  expect is_steel(color(tab, 96, 110)) and is_molten(color(tab, 142, 45))
  expect not is_touring(tab)
}

test "Pause stops the freezing" {
  set_time_limit(720s)
  tab = open_page()
  let_pass(tab, 1500ms)
  tab.click("Pause")
  before = figures(tab)
  wait(1s)
  expect figures(tab) == before
  tab.click("Pause")
  wait(1s)
  expect figures(tab) != before
}

// How much has frozen at a given moment depends on the grains.
test "each pour of the same mold has different grains" {
  set_time_limit(720s)
  tab = open_page()
  var solids = Set<Text>()
  for _ in 0..3 {
    tab.click("Pour again")
    wait(3s)
    solids.add(drops_solid(tab))
  }

  expect solids.size == 3 and not solids.has("0")
}

test "each tool leaves its own material where it's dragged, and Undo takes that back" {
  set_time_limit(720s)
  tab = open_page()
  tab.click("Your own")
  let_pass(tab, 0s)
  expect tab.is_disabled("Pour") and is_sand(color(tab, 142, 96))

  for k, tool in ["Casting", "Feeder", "Insulate", "Chill"] {
    stroke(tab, tool, (30, 30 + 25 * k), (120, 30 + 25 * k))
  }

  stroke(tab, "Erase", (100, 80), (100, 30))
  let_pass(tab, 0s)
  expect is_empty_casting(color(tab, 60, 31)) and is_empty_feeder(color(tab, 60, 56))
  expect is_wool(color(tab, 60, 80)) and is_steel(color(tab, 60, 105))
  expect is_sand(color(tab, 100, 56)) and is_empty_casting(color(tab, 100, 31))
  expect tab.is_enabled("Pour")

  tab.click("Undo")
  let_pass(tab, 0s)
  expect is_empty_feeder(color(tab, 100, 56))
}

test "two fingers on the mold don't draw a line between them" {
  set_time_limit(720s)
  tab = open_page()
  tab.finger_down(canvas, 300.0, 60.0, finger: 1)
  tab.finger_down(canvas, 500.0, 60.0, finger: 2)
  tab.finger_move(canvas, 300.0, 70.0, finger: 1)
  tab.finger_move(canvas, 500.0, 120.0, finger: 2)
  let_pass(tab, 0s)
  expect is_steel(color(tab, 166, 38)) and is_sand(color(tab, 133, 22))
}

test "the brush is outlined at its size, around the pointer" {
  set_time_limit(720s)
  tab = open_page()
  tab.type("Brush size", "15")
  point_at(tab, (142, 30))
  let_pass(tab, 0s)
  expect color(tab, 157, 30).b > 100 and is_sand(color(tab, 148, 30))
}

test "the picture comes back with the mold as it was, after the GPU has been lost" {
  set_time_limit(720s)
  tab = open_page()
  stroke(tab, "Chill", (120, 30), (160, 30))
  let_pass(tab, 0s)
  tab.lose_gpu(missing_for: 1s)
  let_pass(tab, 3s)
  expect is_steel(color(tab, 140, 30))
}

// Both orders wait for the GPU to come back, so the page hasn't yet seen that the mold is bare.
test "Pour does nothing just after the mold has been cleared" {
  set_time_limit(720s)
  tab = open_page()
  tab.lose_gpu(missing_for: 1s)
  wait(300ms)
  tab.click("Your own")
  tab.press("p")
  let_pass(tab, 6s)
  expect tab.texts(css(".verdict h2")) == ["The mold is empty"]
}

test "a browser with no GPU is told so" {
  expect open_tab("/").is_visible("This page needs WebGPU.")
}

test "keys pick up the tools and work the switches" {
  tab = open_tab("/")
  for key in ["2", "f", "o"] { tab.press(key) }
  for label in ["Feeder", "Fast forward", "Show the order of freezing"] { expect is_on(tab, label) }

  expect tab.is_visible("Add spare liquid. It has to touch the casting, and freeze after it.")
  tab.press("?")
  expect tab.has_text(css("dialog"), "Undo")
}

test "the Tab key reaches the mold, and says how to draw there" {
  tab = open_tab("/")
  hint = "Arrows move the brush, faster with Shift. Hold Space to draw."
  expect not tab.is_visible(hint)
  tab.press("tab")
  expect tab.is_focused(canvas) and tab.is_visible(hint)
}

fn press_times(tab: BrowserTab, key: Str, times: Int) {
  for _ in 0..times { tab.press(key) }
}

fn stroke_by_keys(tab: BrowserTab, tool: Str, arrow: Str, times: Int) {
  tab.press(tool)
  tab.key_down("space")
  press_times(tab, arrow, times)
  tab.key_up("space")
}

// The brush starts at (96, 72), and an arrow moves it by 2 mm, or by 10 with Shift.
test "keys alone can draw with every tool, take a stroke back and pour" {
  set_time_limit(720s)
  tab = open_page()
  tab.press_in("Your own", "enter")
  tab.focus(canvas)
  press_times(tab, "shift+up", 5)
  for tool in ["1", "2", "3", "4"] {
    stroke_by_keys(tab, tool, "right", 15)
    press_times(tab, "shift+left", 3)
    press_times(tab, "shift+down", 2)
  }

  press_times(tab, "shift+right", 3)
  stroke_by_keys(tab, "5", "shift+up", 8)
  let_pass(tab, 0s)
  expect is_empty_casting(color(tab, 105, 23)) and is_empty_feeder(color(tab, 105, 43))
  expect is_wool(color(tab, 105, 62)) and is_steel(color(tab, 105, 82))
  expect is_sand(color(tab, 105, 32)) and is_sand(color(tab, 126, 82))

  tab.press("control+z")
  let_pass(tab, 0s)
  expect is_steel(color(tab, 126, 82))
  tab.press("p")
  let_pass(tab, 0s)
  expect tab.is_visible("Pouring")
}

test "the keys keep the brush on the mold, and lift it when the focus leaves" {
  set_time_limit(720s)
  tab = open_page()
  tab.focus(canvas)
  press_times(tab, "shift+up", 12)
  press_times(tab, "shift+down", 2)
  tab.key_down("space")
  tab.focus("Brush size")
  tab.key_up("space")
  tab.focus(canvas)
  press_times(tab, "shift+right", 4)
  let_pass(tab, 0s)
  expect is_steel(color(tab, 96, 20)) and is_sand(color(tab, 116, 20))
}

test "the page fits a phone" {
  set_time_limit(120s)
  tab = open_tab("/")
  tab.resize(360, 740)
  expect not tab.overflows_horizontally(css("html"))
  expect tab.bounding_box(css("canvas")).width == 360.0
}

// Draws a small casting with no feeder at each of these places, and pours them on a phone.
fn poured_on_phone(places: [(Int, Int)]) -> BrowserTab {
  tab = open_on_phone()
  tab.click("Your own")
  for place in places { stroke_at(tab, "Casting", place) }
  pour_fast(tab)
  let_pass(tab, 2s)
  expect tab.has_text(css(".verdict h2"), "Scrap") and tab.count(css(".mark")) == places.size
  tab
}

test "a label in the mold's top right corner is on a phone's screen" {
  set_time_limit(720s)
  tab = poured_on_phone([(188, 4)])
  expect tab.bounding_box(css(".mark")).y >= 0.0 and not tab.overflows_horizontally(css("html"))
}

test "wherever a hollow is, its label is inside the picture and right by it" {
  set_time_limit(720s)

  // Those that are poured together are far enough apart that no label has to make way.
  columns: List<Int> = each([4, 96, 188], [22, 150], [42, 170])
  rows: List<Int> = each([4, 140], [26])
  places = rows.flat_map(y => columns.map(x => (x, y)))
  tab = poured_on_phone(places)
  picture = tab.bounding_box(canvas)
  size = scale(tab)
  for k, (x, y) in places {
    label = tab.bounding_boxes(css(".mark"))[k]
    (left, top) = (label.x - picture.x, label.y - picture.y)
    expect 0.0 <= left <= picture.width - label.width
      and 0.0 <= top <= picture.height - label.height
    expect left - 6.0 * size < F64(x) * size < left + label.width + 6.0 * size
    expect (top + label.height / 2.0 - F64(y) * size).abs() < 40.0
  }
}

test "the flywheel's five labels don't cover each other on a phone" {
  set_time_limit(720s)
  tab = open_on_phone()
  tab.click("Flywheel")
  pour_fast(tab)
  let_pass(tab, 6s)
  expect tab.is_visible("Scrap: 5 pockets starved")
  labels = tab.bounding_boxes(css(".mark"))
  expect labels.size == 5
  for k, a in labels {
    for b in labels[..k] {
      expect a.x + a.width <= b.x
        or b.x + b.width <= a.x
        or a.y + a.height <= b.y
        or b.y + b.height <= a.y
    }
  }
}
