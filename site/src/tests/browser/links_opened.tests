// Opening a link, in a new tab or an open one.
import test_tabs { BrowserTab, css, open_tab, wait }
import /site/src/drafting { Draft }
import /site/src/link
import /site/src/patterns { Pattern }
import ../helpers/browsing {
  canvas, is_on, is_touring, let_pass, moment, open_page, stroke, stroke_at,
}
import ../helpers/colors {
  color, colors_across, is_dye, is_empty_casting, is_sand, is_steel, is_wool,
}
import ../helpers/drawings { necked_ball }
import ../helpers/working { mold_of }

with test_tabs

const link_notice = "That link couldn't be read"

fn anvil_link() -> Text {
  "/#{link.write(Draft { pattern: :anvil, mold: Pattern.anvil.cured() })}"
}

fn ball_link() -> Text {
  "/#{link.write(Draft { pattern: :your_own, mold: mold_of(necked_ball) })}"
}

fn shows_unpoured_anvil(tab: BrowserTab) -> Bool {
  tab.is_visible("The mold is empty")
    and not is_touring(tab)
    and is_on(tab, "Anvil")
    and is_empty_casting(color(tab, 105, 110))
    and is_wool(color(tab, 90, 86))
    and is_steel(color(tab, 105, 135))
}

test "a link that's pasted into an open tab replaces the pour and its marks, each time" {
  set_time_limit(720s)
  tab = open_page()
  tab.click("Fast forward")
  let_pass(tab, 7s)
  expect tab.count(css(".hollow-label")) == 1 and tab.count(css(".choke")) == 1 and is_touring(tab)

  for _ in 0..2 {
    tab.visit(anvil_link())
    let_pass(tab, 0s)
    expect shows_unpoured_anvil(tab) and not colors_across(tab, 130, 154, 80).any(is_dye)
    expect tab.count(css(".hollow-label, .choke, .causes, #timeline")) == 0

    // The page hasn't been loaded again.
    expect is_on(tab, "Fast forward")
    tab.click("Pour")
    wait(1s)
    expect tab.address() == "/" and not tab.is_visible("The mold is empty")
  }
}

test "a reload opens the link again, until she has drawn on its mold" {
  set_time_limit(720s)
  tab = open_page(address: anvil_link())
  tab.reload()
  let_pass(tab, 0s)
  expect shows_unpoured_anvil(tab) and tab.address() == anvil_link() and tab.is_disabled("Undo")

  tab.press_in(canvas, "space")
  expect tab.address() == "/" and tab.is_focused(canvas)
}

test "a link and the strokes on it leave her own drawing as it's kept" {
  set_time_limit(720s)
  tab = open_page()
  tab.click("Your own")
  stroke(tab, "Casting", (30, 30), (40, 30))
  kept = tab.stored(:local, "drawing")
  tab.visit(ball_link())
  let_pass(tab, 0s)
  stroke_at(tab, "Chill", (96, 116))
  let_pass(tab, 0s)
  expect is_steel(color(tab, 96, 119)) and is_sand(color(tab, 35, 30))
  expect tab.has_text(css("aside"), "This mold came by a link.") and not tab.is_visible("Clear")
  expect kept is not none and tab.stored(:local, "drawing") == kept

  tab.click("Your own")
  let_pass(tab, 0s)
  expect is_empty_casting(color(tab, 35, 31)) and is_sand(color(tab, 96, 90))
}

fn damaged_links() -> List<Text> {
  whole = anvil_link()
  [
    whole.first_bytes(whole.size - 1),
    whole.first_bytes(whole.size / 2),
    "/#mold=nonsense",
    "/#mol",
    "/#mold=%E0%A4%A%zz%00é<b>",
  ]
}

test "a damaged link is said to be unreadable, and the tour starts as usual" {
  set_time_limit(720s)
  tab = open_page(address: damaged_links()[each(0..5)])
  expect tab.is_visible(link_notice) and is_touring(tab) and tab.is_visible("Pouring")
  expect is_on(tab, "Dumbbell")
  tab.click("OK")
  expect not tab.is_visible(link_notice)
}

test "in an open tab it disturbs nothing, and a link that can be read takes the notice away" {
  set_time_limit(720s)
  tab = open_page(address: ball_link())
  tab.click("Pour")
  wait(3s)
  for damaged in damaged_links() {
    before = moment(tab)
    tab.visit(damaged)
    wait(500ms)
    expect tab.count(css(".toast")) == 1 and tab.is_visible(link_notice)
    expect moment(tab) > before and not is_touring(tab)
  }

  tab.visit(anvil_link())
  let_pass(tab, 0s)
  expect shows_unpoured_anvil(tab) and not tab.is_visible(link_notice)
}

test "an address with no link gets no notice" {
  tab = open_tab(each("/", "/#", "/?from=notes"))
  expect is_touring(tab) and not tab.is_visible(link_notice)
}
