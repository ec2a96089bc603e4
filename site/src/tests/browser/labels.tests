// Labels are by their pockets and can be read whole, however close together those are.
import test_tabs { BrowserTab, becomes_true, css, wait }
import /site/src/mold { Mold }
import /site/src/shapes { box }
import ../helpers/browsing {
  canvas, let_pass, open_on_phone, open_page, pour_drawing, pour_fast, scale, stroke_at,
}

with test_tabs

// The labels are inside the picture, each has room for its words, and none covers another.
fn expect_readable(tab: BrowserTab, count: Int) {
  picture = tab.bounding_box(canvas)
  boxes = tab.bounding_boxes(css(".hollow-label"))
  expect boxes.size == count and not tab.overflows_horizontally(css(".hollow-label"))
  for k, label in boxes {
    expect picture.x <= label.x <= picture.x + picture.width - label.width
    expect picture.y <= label.y <= picture.y + picture.height - label.height
    expect not boxes[..k].any(other => other.overlaps(label))
  }
}

test "the labels of three hollows side by side can be read, on a wide screen and on a phone" {
  set_time_limit(720s)
  tab = open_page()
  tab.click("Your own")
  tab.type("Brush size", "4")
  for x in [84, 96, 108] { stroke_at(tab, "Casting", (x, 70)) }
  pour_fast(tab)
  wait(2s)
  expect tab.is_visible("Scrap: 3 pockets starved")
  for width in [1280, 360] {
    tab.resize(width, 800)
    expect_readable(tab, 3)
    for k, x in [84.0, 96.0, 108.0] { expect_line(tab, k, x, 70.0) }
  }
}

// The kth line runs from the middle of the kth label to within 4 mm of this place.
fn expect_line(tab: BrowserTab, k: Int, x: F64, y: F64) {
  picture = tab.bounding_box(canvas)
  label = tab.bounding_boxes(css(".hollow-label"))[k]
  size = scale(tab)
  ends = ["x1", "y1", "x2", "y2"].map(
    name => tab.attribute(css(".leaders line:nth-of-type({k + 1})"), name)?.to_float()
      else panic("the line has no {name}")
  )
  expect tab.bounding_box(css(".leaders")) == picture
  expect (ends[0] - x).abs() < 4.0 and (ends[1] - y).abs() < 4.0
  expect (picture.x + ends[2] * size - label.x - label.width / 2.0).abs() < 1.0
  expect (picture.y + ends[3] * size - label.y - label.height / 2.0).abs() < 1.0
}

// Blocks with no feeder, in rows of `across` from this corner. The kth is `heights[k]` mm high.
fn crowd(left: Int, top: Int, across: Int, heights: [Int]) -> Mold {
  var drawing = Mold()
  for k, height in heights {
    (x, y) = (F32(left + 10 * (k % across)), F32(top + 11 * (k / across)))
    drawing.paint(box(x, y, x + 8, y + F32(height)), :casting)
  }

  drawing
}

test "twelve labels fit on a phone wherever they're crowded, during the freeze and after" {
  set_time_limit(720s)
  tab = open_on_phone()
  for (left, top, across) in [(3, 3, 4), (76, 56, 4), (151, 110, 4), (40, 131, 12), (3, 6, 1)] {
    pour_drawing(tab, crowd(left, top, across, [10; 12]))
    expect becomes_true(2s, () => tab.is_visible("12 pockets cut off"))
    expect_readable(tab, 12)
    wait(3s)
    expect tab.is_visible("Scrap: 12 pockets starved")
    expect_readable(tab, 12)
  }
}

test "past twelve, the smallest hollows go without labels, and the verdict still counts them" {
  set_time_limit(720s)
  tab = open_on_phone()
  pour_drawing(tab, crowd(70, 50, 5, [2, 4, 4, 4, 4, 4, 1, 4, 4, 4, 4, 4, 3, 4, 6]))
  wait(3s)
  expect tab.is_visible("Scrap: 15 pockets starved")
  expect_readable(tab, 12)
  expect tab.texts(css(".hollow-label"))
    == List<Text>.filled(11, "2.0 mm² in all") + ["3.0 mm² in all"]
}

// Draws a small casting with no feeder at each of these places, and pours them on a phone.
fn poured_on_phone(places: [(Int, Int)]) -> BrowserTab {
  tab = open_on_phone()
  tab.click("Your own")
  for place in places { stroke_at(tab, "Casting", place) }
  pour_fast(tab)
  let_pass(tab, 2s)
  expect tab.has_text(css(".verdict h2"), "Scrap")
    and tab.count(css(".hollow-label")) == places.size
  tab
}

test "a label in the mold's top right corner is on a phone's screen" {
  set_time_limit(720s)
  tab = poured_on_phone([(188, 4)])
  expect tab.bounding_box(css(".hollow-label")).y >= 0.0
    and not tab.overflows_horizontally(css("html"))
}

test "wherever a hollow is, its label is inside the picture and right by it" {
  set_time_limit(720s)

  // Those that are poured together are far enough apart that no label has to make way.
  columns: List<Int> = each([4, 96, 188], [22, 150], [42, 170])
  rows: List<Int> = each([4, 140], [26])
  places = rows.flat_map(y => columns.map(x => (x, y)))
  tab = poured_on_phone(places)
  picture = tab.bounding_box(canvas)
  size = scale(tab)
  for k, (x, y) in places {
    label = tab.bounding_boxes(css(".hollow-label"))[k]
    (left, top) = (label.x - picture.x, label.y - picture.y)
    expect 0.0 <= left <= picture.width - label.width
      and 0.0 <= top <= picture.height - label.height
    expect left - 6.0 * size < F64(x) * size < left + label.width + 6.0 * size
    expect (top + label.height / 2.0 - F64(y) * size).abs() < 40.0
  }
}

test "the flywheel's five labels don't cover each other on a phone" {
  set_time_limit(720s)
  tab = open_on_phone()
  tab.click("Flywheel")
  pour_fast(tab)
  let_pass(tab, 6s)
  expect tab.is_visible("Scrap: 5 pockets starved")
  labels = tab.bounding_boxes(css(".hollow-label"))
  expect labels.size == 5
  for k, a in labels {
    for b in labels[..k] {
      expect a.x + a.width <= b.x
        or b.x + b.width <= a.x
        or a.y + a.height <= b.y
        or b.y + b.height <= a.y
    }
  }
}
