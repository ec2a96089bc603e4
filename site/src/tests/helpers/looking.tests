// Helps the page's tests to work the foundry, and to name the colors in its picture.
import json
import shading { vec2 }
import test_tabs { BrowserTab, TestColor, css, open_blank_tab, wait }
import /site/src/kept { Kept }
import /site/src/mold { Mold }
import /site/src/shapes { bar, disk }

pub const canvas = css("canvas")
const frame = 250ms

// The window is small and its frames are few, since the GPU is drawn in software.
pub fn open_foundry(address: Str = "/", browser: Str = "tab") -> BrowserTab {
  tab = open_blank_tab(browser: browser)
  tab.add_gpu()
  tab.resize(576, 1200)
  tab.set_frame_rate(4)
  tab.visit(address)
  let_pass(tab, 0s)
  tab
}

pub fn saved(tab: BrowserTab) -> Mold? {
  json.try_decode<Kept>(try tab.stored(:local, "drawing"))?.mold()
}

// Pours the mold as her own drawing, at the fast speed.
pub fn pour_drawing(tab: BrowserTab, drawing: Mold) {
  tab.store(:local, "drawing", json.encode(Kept.of(drawing)))
  tab.click("Your own")
  wait(frame)
  tab.click("Pour")
  if tab.attribute("Fast forward", "aria-pressed") == "false" { tab.click("Fast forward") }
}

// A ball whose neck gives out under a full feeder, at 29% solid.
pub fn necked_ball() -> Mold {
  var drawing = Mold()
  drawing.paint(disk(vec2(96, 90), 20), :casting)
  drawing.paint(bar(vec2(96, 50), vec2(96, 72), 3), :feeder)
  drawing.paint(bar(vec2(96, 30), vec2(96, 35), 20), :feeder)
  drawing
}

pub fn moment(tab: BrowserTab) -> Int { tab.value("Timeline").to_int() else panic("no moment") }

// The percentage that the slider says is solid.
pub fn share(tab: BrowserTab) -> Int {
  tab.texts(css(".timeline span"))[0].strip_suffix("% solid")?.to_int() else panic("no share")
}

// Winds back to the first moment at which this much is solid.
pub fn wind_to(tab: BrowserTab, percent: Int) {
  var low = 0, high = moment(tab)
  while low < high {
    middle = (low + high) / 2
    tab.type("Timeline", "{middle}")
    wait(frame)
    if share(tab) < percent { low = middle + 1 } else { high = middle }
  }

  tab.type("Timeline", "{low}")
  wait(frame)
}

// The necked ball has had a chill added at half solid, and is wound back to 20%.
pub fn wound_before_chill() -> BrowserTab {
  tab = open_foundry()
  pour_drawing(tab, necked_ball())
  wait(4s)
  wind_to(tab, 50)
  stroke(tab, "Chill", (96.0, 116.0), (96.0, 116.0))
  let_pass(tab, 0s)
  tab.click("Fast forward")
  wait(6s)
  expect share(tab) == 100
  wind_to(tab, 20)
  let_pass(tab, 0s)
  expect is_sand(color(tab, 96, 119))
  tab
}

// Waits, and then draws two frames.
pub fn let_pass(tab: BrowserTab, time: Duration) {
  tab.set_gpu_drawing(false)
  wait(time)
  tab.set_gpu_drawing(true)
  wait(frame * 2)
  tab.set_gpu_drawing(false)
}

// Here and below, places are in cells.
pub fn color(tab: BrowserTab, x: F64, y: F64) -> TestColor {
  tab.color_at(canvas, x * scale(tab), y * scale(tab))
}

pub fn colors_across(tab: BrowserTab, left: Int, right: Int, y: F64) -> List<TestColor> {
  size = scale(tab)
  List.filled_by(right - left, k => tab.color_at(canvas, F64(left + k) * size, y * size))
}

pub fn point_at(tab: BrowserTab, x: F64, y: F64) {
  tab.point_at(canvas, x * scale(tab), y * scale(tab))
}

pub fn stroke(tab: BrowserTab, tool: Str, from: (F64, F64), to: (F64, F64)) {
  tab.click(tool)
  point_at(tab, from.0, from.1)
  tab.pointer_down()
  point_at(tab, to.0, to.1)
  tab.pointer_up()
}

fn scale(tab: BrowserTab) -> F64 { tab.bounding_box(canvas).width / 192.0 }

pub fn is_molten(it: TestColor) -> Bool { it.r > 235 and it.g > 150 and it.b < it.g }
pub fn is_mote(it: TestColor) -> Bool { it.r > 235 and it.b > 165 }
pub fn is_spark(it: TestColor) -> Bool { it.r > 130 and it.r > it.b + 45 }
pub fn is_starved(it: TestColor) -> Bool { it.r > 170 and it.r > it.b + 70 and it.b > it.g }
pub fn is_dye(it: TestColor) -> Bool { it.r > 100 and it.r > 3 * it.g }
pub fn is_spot(it: TestColor) -> Bool { it.r > 200 and it.g < 90 and it.b < 100 }
pub fn is_cavity(it: TestColor) -> Bool { max(it.r, max(it.g, it.b)) < 35 }
pub fn is_hot_solid(it: TestColor) -> Bool { it.r > 70 and it.r > it.g + 25 and it.g < 150 }
pub fn is_sand(it: TestColor) -> Bool { 85 > it.r > it.g > it.b > 15 and it.r - it.b < 25 }
pub fn is_wool(it: TestColor) -> Bool { it.b > 100 and 0 < it.r - it.b < 60 }
pub fn is_steel(it: TestColor) -> Bool { it.b > 110 and it.b > it.r + 35 }
pub fn is_empty_casting(it: TestColor) -> Bool { 50 < it.r < it.b < 100 }
pub fn is_empty_feeder(it: TestColor) -> Bool { 70 < it.r < 140 and it.r > it.b + 45 }
