import test_tabs { BrowserTab, TestColor, css, open_blank_tab, open_tab, wait }

with test_tabs

const canvas = css("canvas")

fn open_foundry() -> BrowserTab {
  tab = open_blank_tab()
  tab.add_gpu()
  tab.resize(768, 576)
  tab.set_frame_rate(15)
  tab.visit("/")
  wait(200ms)
  tab
}

// Drawing is slow without a real GPU, so this draws only the last frames.
fn let_pass(tab: BrowserTab, time: Duration) {
  tab.set_gpu_drawing(false)
  wait(time)
  tab.set_gpu_drawing(true)
  wait(140ms)
}

// The color at a place that's given in cells.
fn color(tab: BrowserTab, x: F64, y: F64) -> TestColor {
  scale = tab.bounding_box(canvas).width / 192.0
  tab.color_at(canvas, x * scale, y * scale)
}

fn is_molten(it: TestColor) -> Bool { it.r > 235 and it.g > 140 and it.b < it.g }
fn is_hot_solid(it: TestColor) -> Bool { it.r > 70 and it.r > it.g + 25 and it.g < 140 }
fn is_sand(it: TestColor) -> Bool { 110 > it.r > it.g > it.b > 15 }
fn is_wool(it: TestColor) -> Bool { it.b > 100 and it.r - it.b < 60 }

test "the page opens on a dumbbell of molten metal, in sand, under an insulated feeder" {
  set_time_limit(120s)
  tab = open_foundry()
  expect is_molten(color(tab, 142, 96)) and is_molten(color(tab, 50, 40))
  expect is_sand(color(tab, 96, 80)) and is_sand(color(tab, 142, 40))
  expect is_wool(color(tab, 31, 45))
}

test "a glowing shell grows in from the walls, and the feeder's level falls" {
  set_time_limit(120s)
  tab = open_foundry()
  let_pass(tab, 9s)
  expect is_hot_solid(color(tab, 142, 123)) and is_molten(color(tab, 142, 96))
  expect not is_molten(color(tab, 50, 17)) and is_molten(color(tab, 50, 30))
}

test "a browser with no GPU is told so" {
  expect open_tab("/").is_visible("This page needs WebGPU.")
}
