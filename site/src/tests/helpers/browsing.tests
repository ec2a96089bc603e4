// Helps tests to work the page in a browser, and to read back what it says. Places are
// (across, down) in mm.
import json
import test_tabs { BrowserTab, css, open_blank_tab, wait }
import /site/src/kept { Kept }
import /site/src/mold { Mold }
import /site/src/page/words
import ./colors { color, is_sand }
import ./drawings { Line, necked_ball }
import ./working

pub const canvas = css("canvas")
const frame = 250ms

// ## Opening

// The window is small and its frames are few, since the GPU is drawn in software.
pub fn open_page(address: Str = "/", browser: Str = "tab") -> BrowserTab {
  tab = open_blank_tab(browser: browser)
  tab.add_gpu()
  tab.resize(576, 1200)
  tab.set_frame_rate(4)
  tab.visit(address)
  let_pass(tab, 0s)
  tab
}

pub fn open_on_phone(height: Int = 740, pixel_ratio: F64 = 1.0) -> BrowserTab {
  tab = open_page()
  tab.resize(360, height, pixel_ratio: pixel_ratio)
  tab
}

// Waits, and then draws two frames.
pub fn let_pass(tab: BrowserTab, time: Duration) {
  tab.set_gpu_drawing(false)
  wait(time)
  tab.set_gpu_drawing(true)
  wait(frame * 2)
  tab.set_gpu_drawing(false)
}

// ## Drawing

// How many of the page's pixels there are to a cell.
pub fn scale(tab: BrowserTab) -> F64 { tab.bounding_box(canvas).width / 192.0 }

pub fn point_at(tab: BrowserTab, at: (Int, Int)) {
  size = scale(tab)
  tab.point_at(canvas, F64(at.0) * size, F64(at.1) * size)
}

// With no `size`, the brush stays as it is.
pub fn stroke(tab: BrowserTab, tool: Str, from: (Int, Int), to: (Int, Int), size: Int? = none) {
  if size is some(it) { tab.type("Brush size", "{it}") }
  tab.click(tool)
  point_at(tab, from)
  tab.pointer_down()
  point_at(tab, to)
  tab.pointer_up()
}

pub fn stroke_at(tab: BrowserTab, tool: Str, at: (Int, Int), size: Int? = none) {
  stroke(tab, tool, at, at, size: size)
}

pub fn stroke_all(tab: BrowserTab, lines: [Line]) {
  for it in lines {
    stroke(tab, words.tool_name(it.tool), it.from, it.to, size: it.size)
  }
}

// Has the browser keep this mold as her drawing, and puts it on the bench.
pub fn load_drawing(tab: BrowserTab, drawing: Mold) {
  tab.store(:local, "drawing", json.encode(Kept.of(drawing)))
  tab.click("Your own")
}

// ## Pouring and winding

pub fn pour_fast(tab: BrowserTab) {
  wait(frame)
  tab.click("Pour")
  if not is_on(tab, "Fast forward") { tab.click("Fast forward") }
}

pub fn pour_drawing(tab: BrowserTab, drawing: Mold) {
  load_drawing(tab, drawing)
  pour_fast(tab)
}

// It has to be solid within this many seconds, and is then given time to be etched.
pub fn pour_to_end(tab: BrowserTab, within: Int = 60) {
  pour_fast(tab)
  for _ in 0..within {
    if not tab.is_visible("100% solid") { wait(1s) }
  }

  expect percent_solid(tab) == 100
  wait(1s)
}

// Winds back to the first moment at which this much is solid.
pub fn slide_to(tab: BrowserTab, percent: Int) {
  var low = 0, high = moment(tab)
  while low < high {
    middle = (low + high) / 2
    tab.type("Timeline", "{middle}")
    wait(frame)
    if percent_solid(tab) < percent { low = middle + 1 } else { high = middle }
  }

  tab.type("Timeline", "{low}")
  wait(frame)
}

// The necked ball has had a chill added at half solid, and is wound back to 20%.
pub fn wound_before_chill() -> BrowserTab {
  tab = open_page()
  pour_drawing(tab, working.mold_of(necked_ball))
  wait(4s)
  slide_to(tab, 50)
  stroke_at(tab, "Chill", (96, 116))
  let_pass(tab, 0s)
  tab.click("Fast forward")
  wait(6s)
  expect percent_solid(tab) == 100
  slide_to(tab, 20)
  let_pass(tab, 0s)
  expect is_sand(color(tab, 96, 119))
  tab
}

// ## Reading back

pub fn is_on(tab: BrowserTab, button: Str) -> Bool {
  tab.attribute(button, "aria-pressed") == "true"
}

pub fn is_touring(tab: BrowserTab) -> Bool { tab.is_checked("Tour the patterns") }

pub fn says_yield(tab: BrowserTab, percent: Int) -> Bool {
  tab.has_text(css(".verdict-good"), "The casting is {percent}% of the mold.")
}

// The ledger's six figures, and three of them by name.
pub fn figures(tab: BrowserTab) -> List<Text> { tab.texts(css(".ledger dd")) }
pub fn drops_poured(tab: BrowserTab) -> Text { figures(tab)[0] }
pub fn drops_solid(tab: BrowserTab) -> Text { figures(tab)[1] }
pub fn casting_cavity(tab: BrowserTab) -> Text { figures(tab)[5] }

// Where the slider stands, where it ends, and what it says.
pub fn moment(tab: BrowserTab) -> Int { tab.value("Timeline").to_int() else panic("no moment") }

pub fn latest_moment(tab: BrowserTab) -> Int {
  tab.attribute("Timeline", "max")?.to_int() else panic("the slider has no end")
}

pub fn percent_solid(tab: BrowserTab) -> Int {
  tab.texts(css(".timeline span"))[0].strip_suffix("% solid")?.to_int() else panic("no percentage")
}

pub fn kept_drawing(tab: BrowserTab) -> Mold? {
  json.try_decode<Kept>(try tab.stored(:local, "drawing"))?.mold()
}
