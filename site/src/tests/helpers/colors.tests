// Reads the colors in the page's picture, and names them. Places are (across, down) in mm.
import test_tabs { BrowserTab, TestColor }
import ./browsing { canvas, scale }

pub fn color(tab: BrowserTab, x: F64, y: F64) -> TestColor {
  tab.color_at(canvas, x * scale(tab), y * scale(tab))
}

pub fn colors_across(tab: BrowserTab, left: Int, right: Int, y: F64) -> List<TestColor> {
  size = scale(tab)
  List.filled_by(right - left, k => tab.color_at(canvas, F64(left + k) * size, y * size))
}

pub fn is_molten(it: TestColor) -> Bool { it.r > 235 and it.g > 150 and it.b < it.g }
pub fn is_mote(it: TestColor) -> Bool { it.r > 235 and it.b > 165 }
pub fn is_spark(it: TestColor) -> Bool { it.r > 130 and it.r > it.b + 45 }
pub fn is_starved(it: TestColor) -> Bool { it.r > 170 and it.r > it.b + 70 and it.b > it.g }
pub fn is_dye(it: TestColor) -> Bool { it.r > 100 and it.r > 3 * it.g }
pub fn is_spot(it: TestColor) -> Bool { it.r > 200 and it.g < 90 and it.b < 100 }
pub fn is_cavity(it: TestColor) -> Bool { max(it.r, max(it.g, it.b)) < 35 }
pub fn is_hot_solid(it: TestColor) -> Bool { it.r > 70 and it.r > it.g + 25 and it.g < 150 }
pub fn is_sand(it: TestColor) -> Bool { 85 > it.r > it.g > it.b > 15 and it.r - it.b < 25 }
pub fn is_wool(it: TestColor) -> Bool { it.b > 100 and 0 < it.r - it.b < 60 }
pub fn is_steel(it: TestColor) -> Bool { it.b > 110 and it.b > it.r + 35 }
pub fn is_empty_casting(it: TestColor) -> Bool { 50 < it.r < it.b < 100 }
pub fn is_empty_feeder(it: TestColor) -> Bool { 70 < it.r < 140 and it.r > it.b + 45 }
