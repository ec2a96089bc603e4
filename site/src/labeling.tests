// Labels can be read whole, however close together their pockets are.
import test_tabs { BrowserTab, css, wait }
import ./looking { let_pass, open_foundry, stroke }

with test_tabs

// The labels are inside the picture, each has room for its words, and none covers another.
fn expect_readable(tab: BrowserTab, count: Int) {
  picture = tab.bounding_box(looking.canvas)
  boxes = tab.bounding_boxes(css(".mark"))
  expect boxes.size == count and not tab.overflows_horizontally(css(".mark"))
  for k, label in boxes {
    expect picture.x <= label.x <= picture.x + picture.width - label.width
    expect picture.y <= label.y <= picture.y + picture.height - label.height
    expect not boxes[..k].any(other => other.overlaps(label))
  }
}

test "the labels of three hollows side by side can be read, on a wide screen and on a phone" {
  set_time_limit(720s)
  tab = open_foundry()
  tab.click("Your own")
  tab.type("Brush size", "4")
  for x in [84.0, 96.0, 108.0] { stroke(tab, "Casting", (x, 70.0), (x, 70.0)) }
  let_pass(tab, 0s)
  tab.click("Pour")
  tab.click("Fast forward")
  wait(2s)
  expect tab.is_visible("Scrap: 3 pockets starved")
  for width in [1280, 360] {
    tab.resize(width, 800)
    expect_readable(tab, 3)
  }
}
