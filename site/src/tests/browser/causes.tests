// The list of why each hollow starved, and the chokes.
import test_tabs { BrowserTab, css, wait }
import ../helpers/browsing {
  canvas, casting_cavity, is_on, is_touring, let_pass, moment, open_on_phone, open_page,
  percent_solid, point_at, pour_fast, scale, stroke, stroke_at,
}
import ../helpers/colors { color, is_molten, is_starved }

with test_tabs

const entry = css(".causes button")
const ringed = css(".choke.is-singled-out")

// Each entry's number, cause, figures and advice.
fn listed(tab: BrowserTab) -> List<Text> { tab.texts(css(".causes button > *")) }

// Whether the middle of this element is within 3 mm of a place in the picture.
fn is_at(tab: BrowserTab, target: Str, x: F64, y: F64) -> Bool {
  (picture, it) = (tab.bounding_box(canvas), tab.bounding_box(target))
  size = scale(tab)
  ((it.x + it.width / 2.0 - picture.x) / size - x).abs() < 3.0
    and ((it.y + it.height / 2.0 - picture.y) / size - y).abs() < 3.0
}

test "pressing the dumbbell's entry pauses it while the far ball is still fed" {
  set_time_limit(720s)
  tab = open_page()
  expect not tab.is_visible("Why each hollow starved")
  tab.click("Fast forward")
  wait(8s)
  size = casting_cavity(tab)
  expected: List<Text> = [
    "1",
    "Its path closed",
    "{size}, cut off at 26% solid",
    "Keep the path warm, or chill this part so that it freezes first.",
  ]
  expect tab.is_visible("Why each hollow starved") and listed(tab) == expected
  expect is_at(tab, css(".choke"), 96, 96) and tab.count(ringed) == 0

  tab.click(entry)
  let_pass(tab, 0s)
  expect is_on(tab, "Pause") and percent_solid(tab) == 26
  expect tab.is_visible("Fed so far") and tab.count(css(".hollow-label")) == 0
  expect is_molten(color(tab, 142, 96)) and not is_touring(tab)
  expect listed(tab) == expected and tab.attribute(entry, "aria-current") == "true"
  expect is_at(tab, ringed, 96, 96)

  tab.press_in("Timeline", "right")
  let_pass(tab, 0s)
  expect is_starved(color(tab, 142, 96)) and tab.texts(css(".hollow-label")) == ["Cut off"]

  tab.click("Pour again")
  wait(4s)
  tab.click("Fast forward")
  wait(2s)
  expect tab.count(entry) == 1 and tab.attribute(entry, "aria-current") != "true"
}

test "a ball that never touched its feeder winds to the start, and one that's fed a little doesn't" {
  set_time_limit(720s)
  tab = open_page()
  tab.click("Your own")
  stroke_at(tab, "Casting", (96, 90), size: 20)
  stroke(tab, "Feeder", (96, 30), (96, 40), size: 12)
  pour_fast(tab)
  wait(1s)
  expect listed(tab)[1..3] == ["Never touched a feeder", "79.0 mm², cut off at 0% solid"]
  expect moment(tab) > 100 and tab.count(css(".choke")) == 0
  tab.click(entry)
  wait(500ms)
  expect moment(tab) == 0

  tab.click("Undo")
  stroke(tab, "Feeder", (96, 64), (96, 70), size: 4)
  wait(500ms)
  expect listed(tab) == [] and not tab.is_visible("Timeline")
  pour_fast(tab)
  wait(2s)
  expect listed(tab)[1] == "Its feeder ran short" and listed(tab)[2].starts_with("62.")
  tab.click(entry)
  wait(500ms)
  expect 140 < moment(tab) < 150
}

test "on a phone, the flywheel's first entry shows the hub's choke, which stays while she mends it" {
  set_time_limit(720s)
  tab = open_on_phone()
  tab.click("Flywheel")
  pour_fast(tab)
  wait(6s)
  tags = tab.bounding_boxes(css(".chokes .tag"))
  expect tab.texts(css(".chokes .tag")) == tab.texts(css(".causes .tag")) and tags.size >= 4
  others = tab.bounding_boxes(css(".hollow-label")) + tab.bounding_boxes(css(".choke")) + tags
  for k, it in others { expect not others[..k].any(other => other.overlaps(it)) }

  tab.click(css(".causes li:first-child button"))
  let_pass(tab, 0s)
  expect tab.bounding_box(canvas).y == 0.0 and tab.bounding_box(css("aside h1")).y < 200.0
  expect 46 <= percent_solid(tab) <= 47 and is_molten(color(tab, 96, 86))
  expect is_at(tab, ringed, 96, 59) and tab.name_of(ringed) == "Choke 1"
  expect not tab.overflows_horizontally(css("html"))

  tab.press("2")
  point_at(tab, (30, 25))
  tab.pointer_down()
  tab.pointer_up()
  wait(500ms)
  expect listed(tab) == [] and tab.count(css(".choke")) == tags.size and tab.count(ringed) == 0
}
