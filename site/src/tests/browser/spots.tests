// Every pocket that starved can be seen in the etched casting.
import test_tabs { BrowserTab, TestColor, css }
import /site/src/mold { Mold }
import /site/src/shapes { box }
import ../helpers/browsing {
  let_pass, open_on_phone, pour_drawing, pour_fast, stroke_all, stroke_at,
}
import ../helpers/colors { color, is_cavity, is_spot }
import ../helpers/drawings { fan, fan_bars, strips }

with test_tabs

// Looks every two millimeters or so along the middle of each bar.
fn spotted_bars(tab: BrowserTab) -> Int {
  fan_bars.count(bar => List.filled_by(40, k => F64(k + 1) / 40.0).any(along => {
    x = F64(bar.from.0) + F64(bar.to.0 - bar.from.0) * along
    y = F64(bar.from.1) + F64(bar.to.1 - bar.from.1) * along
    is_spot(color(tab, x, y))
  }))
}

test "the fan's bars show where they starved, on a phone, and still do while she mends it" {
  set_time_limit(720s)
  tab = open_on_phone()
  tab.click("Your own")
  stroke_all(tab, fan)
  pour_fast(tab)
  let_pass(tab, 8s)
  expect tab.has_text(css(".verdict h2"), "Scrap") and spotted_bars(tab) == 7

  stroke_at(tab, "Chill", (20, 20))
  let_pass(tab, 0s)
  expect tab.is_visible("The mold is empty") and spotted_bars(tab) == 7
}

// The colors along the middle of a row of cells, a screen pixel or so apart.
fn colors_along(tab: BrowserTab, left: Int, right: Int, row: Int) -> List<TestColor> {
  List.filled_by((right - left) * 2, k => color(tab, F64(left) + F64(k) / 2.0, F64(row) + 0.5))
}

// With no feeder, each strip is one pocket, and it's a hollow if it's eight cells long.
test "a pocket of any size shows on a phone, and only a hollow has a dark middle" {
  set_time_limit(720s)
  pockets = [(3, 3, 1), (20, 20, 2), (20, 40, 7), (20, 60, 8), (20, 80, 40), (188, 140, 1)]
  var drawing = Mold()
  for (x, y, length) in pockets {
    drawing.paint(box(F32(x), F32(y), F32(x + length), F32(y + 1)), :casting)
  }

  tab = open_on_phone()
  pour_drawing(tab, drawing)
  let_pass(tab, 2s)
  for (x, y, length) in pockets {
    colors = colors_along(tab, x - 2, x + length + 2, y)
    expect colors.count(is_spot) >= 3
    first = colors.find_where(is_spot) else panic("there are three")
    last = colors.find_last_where(is_spot) else panic("there are three")
    expect colors[first..last].any(is_cavity) == (length >= 8)
  }
}

test "pinholes that total a square millimeter have spots but no labels, and are scrap" {
  set_time_limit(720s)
  tab = open_on_phone()
  pour_drawing(tab, strips([7, 7, 2]))
  let_pass(tab, 2s)
  expect tab.texts(css(".verdict-bad h2")) == ["Scrap: too many pinholes"]
  expect tab.is_visible("They come to 1.0 mm² in all, and a casting has to stay under 1.0 mm².")
  expect tab.count(css(".hollow-label")) == 0
  expect [20, 30, 40].all(row => colors_along(tab, 20, 27, row).any(is_spot))
}
