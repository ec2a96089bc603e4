// Drawing on the mold, by pointer, by touch and by keys.
import test_tabs { BrowserTab, css, open_tab }
import ../helpers/browsing { canvas, is_on, let_pass, open_page, point_at, stroke }
import ../helpers/colors { color, is_empty_casting, is_empty_feeder, is_sand, is_steel, is_wool }

with test_tabs

test "each tool leaves its own material where it's dragged, and Undo takes that back" {
  set_time_limit(720s)
  tab = open_page()
  tab.click("Your own")
  let_pass(tab, 0s)
  expect tab.is_disabled("Pour") and is_sand(color(tab, 142, 96))

  for k, tool in ["Casting", "Feeder", "Insulate", "Chill"] {
    stroke(tab, tool, (30, 30 + 25 * k), (120, 30 + 25 * k))
  }

  stroke(tab, "Erase", (100, 80), (100, 30))
  let_pass(tab, 0s)
  expect is_empty_casting(color(tab, 60, 31)) and is_empty_feeder(color(tab, 60, 56))
  expect is_wool(color(tab, 60, 80)) and is_steel(color(tab, 60, 105))
  expect is_sand(color(tab, 100, 56)) and is_empty_casting(color(tab, 100, 31))
  expect tab.is_enabled("Pour")

  tab.click("Undo")
  let_pass(tab, 0s)
  expect is_empty_feeder(color(tab, 100, 56))
}

test "two fingers on the mold don't draw a line between them" {
  set_time_limit(720s)
  tab = open_page()
  tab.finger_down(canvas, 300.0, 60.0, finger: 1)
  tab.finger_down(canvas, 500.0, 60.0, finger: 2)
  tab.finger_move(canvas, 300.0, 70.0, finger: 1)
  tab.finger_move(canvas, 500.0, 120.0, finger: 2)
  let_pass(tab, 0s)
  expect is_steel(color(tab, 166, 38)) and is_sand(color(tab, 133, 22))
}

test "the brush is outlined at its size, around the pointer" {
  set_time_limit(720s)
  tab = open_page()
  tab.type("Brush size", "15")
  point_at(tab, (142, 30))
  let_pass(tab, 0s)
  expect color(tab, 157, 30).b > 100 and is_sand(color(tab, 148, 30))
}

// ## Keys

test "keys pick up the tools and work the switches" {
  tab = open_tab("/")
  for key in ["2", "f", "o"] { tab.press(key) }
  for label in ["Feeder", "Fast forward", "Show the order of freezing"] { expect is_on(tab, label) }

  expect tab.is_visible("Add spare liquid. It has to touch the casting, and freeze after it.")
  tab.press("?")
  expect tab.has_text(css("dialog"), "Undo")
}

test "the Tab key reaches the mold, and says how to draw there" {
  tab = open_tab("/")
  hint = "Arrows move the brush, faster with Shift. Hold Space to draw."
  expect not tab.is_visible(hint)
  tab.press("tab")
  expect tab.is_focused(canvas) and tab.is_visible(hint)
}

fn press_times(tab: BrowserTab, key: Str, times: Int) {
  for _ in 0..times { tab.press(key) }
}

fn stroke_by_keys(tab: BrowserTab, tool: Str, arrow: Str, times: Int) {
  tab.press(tool)
  tab.key_down("space")
  press_times(tab, arrow, times)
  tab.key_up("space")
}

// The brush starts at (96, 72), and an arrow moves it by 2 mm, or by 10 with Shift.
test "keys alone can draw with every tool, take a stroke back and pour" {
  set_time_limit(720s)
  tab = open_page()
  tab.press_in("Your own", "enter")
  tab.focus(canvas)
  press_times(tab, "shift+up", 5)
  for tool in ["1", "2", "3", "4"] {
    stroke_by_keys(tab, tool, "right", 15)
    press_times(tab, "shift+left", 3)
    press_times(tab, "shift+down", 2)
  }

  press_times(tab, "shift+right", 3)
  stroke_by_keys(tab, "5", "shift+up", 8)
  let_pass(tab, 0s)
  expect is_empty_casting(color(tab, 105, 23)) and is_empty_feeder(color(tab, 105, 43))
  expect is_wool(color(tab, 105, 62)) and is_steel(color(tab, 105, 82))
  expect is_sand(color(tab, 105, 32)) and is_sand(color(tab, 126, 82))

  tab.press("control+z")
  let_pass(tab, 0s)
  expect is_steel(color(tab, 126, 82))
  tab.press("p")
  let_pass(tab, 0s)
  expect tab.is_visible("Pouring")
}

test "the keys keep the brush on the mold, and lift it when the focus leaves" {
  set_time_limit(720s)
  tab = open_page()
  tab.focus(canvas)
  press_times(tab, "shift+up", 12)
  press_times(tab, "shift+down", 2)
  tab.key_down("space")
  tab.focus("Brush size")
  tab.key_up("space")
  tab.focus(canvas)
  press_times(tab, "shift+right", 4)
  let_pass(tab, 0s)
  expect is_steel(color(tab, 96, 20)) and is_sand(color(tab, 116, 20))
}
