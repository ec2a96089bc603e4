// Copy link. Each link is opened in a browser that has never seen the page.
import test_tabs { BrowserTab, css, open_tab, wait }
import /site/src/drafting { Draft }
import /site/src/link
import /site/src/page/links { Copier }
import /site/src/patterns { Pattern }
import ../helpers/browsing {
  drops_poured, is_touring, kept_drawing, latest_moment, let_pass, moment, open_on_phone, open_page,
  percent_solid, pour_to_end, says_yield, stroke_all, stroke_at, wound_before_chill,
}
import ../helpers/colors { color, is_empty_casting, is_sand, is_steel, is_wool }
import ../helpers/drawings { anvil_rigging, necked_ball }

with test_tabs

// Presses Copy link, and gives what was copied from its path on.
fn copy_link(tab: BrowserTab) -> Text {
  tab.click("Copy link")
  expect tab.is_visible("Link copied")
  copied = tab.copied() else panic("nothing was copied")
  expect copied.starts_with("http") and copied.size < 2000
  "/{copied.cut_text("://").1?.cut('/').1 else panic("{copied} has no path")}"
}

fn holds(address: Str) -> Draft? { link.read(try address.strip_prefix("/#")) }

test "a rigged anvil opens with its strokes and its lesson, waits unpoured, and passes" {
  set_time_limit(720s)
  sender = open_page()
  sender.click("Anvil")
  stroke_all(sender, anvil_rigging)
  address = copy_link(sender)
  sender.close()

  tab = open_page(address: address, browser: "teacher")
  expect is_wool(color(tab, 88, 86)) and is_steel(color(tab, 105, 135))
  expect tab.has_text(css(".verdict"), "The foot is fed through the waist.")
  expect tab.is_visible("Show a cure") and not is_touring(tab)
  wait(30s)
  expect tab.is_visible("The mold is empty")
  pour_to_end(tab, within: 9)
  expect drops_poured(tab) == "3,185,280"
  expect says_yield(tab, 80)
}

test "her own drawing opens with no lesson or cure, and its path closes" {
  set_time_limit(720s)
  sender = open_page()
  sender.click("Your own")
  stroke_all(sender, necked_ball)
  address = copy_link(sender)
  sender.close()

  tab = open_page(address: address, browser: "teacher")
  expect tab.count(css(".verdict .muted")) == 0 and not tab.is_visible("Show a cure")
  pour_to_end(tab, within: 9)
  expect drops_poured(tab) == "1,352,640"
  expect tab.texts(css(".causes strong")) == ["Its path closed"]
  size =
    tab.texts(css(".hollow-label"))[0].strip_suffix(" mm² in all")?.to_float() else panic("no size")
  expect (size - 57.0).abs() < 1.0 and tab.stored_keys(:local) == []
}

test "each pattern and cure has a short link, and a link from the opened mold is the same" {
  set_time_limit(720s)
  pattern = each(Pattern.dumbbell, :ingot, :anvil, :bell, :flywheel)
  sender = open_page()
  for (label, mold) in [(pattern.title, pattern.mold()), ("Show a cure", pattern.cured())] {
    sender.click(label)
    address = copy_link(sender)
    expect holds(address) == Draft { pattern, mold }

    tab = open_tab(address, browser: label)
    expect copy_link(tab) == address
    tab.close()
  }
}

test "while she's wound back it copies her latest mold, and the pour stays where it is" {
  set_time_limit(720s)
  sender = wound_before_chill()
  (shown, end) = (moment(sender), latest_moment(sender))
  address = copy_link(sender)
  let_pass(sender, 1s)
  expect moment(sender) == shown and percent_solid(sender) == 20 and is_sand(color(sender, 96, 119))
  expect latest_moment(sender) == end
  sender.press_in("Timeline", "end")
  wait(1s)
  expect percent_solid(sender) == 100
  sender.close()

  expect is_steel(color(open_page(address: address, browser: "teacher"), 96, 119))
}

test "it ends the tour, and the pour goes on to its end" {
  set_time_limit(720s)
  tab = open_page()
  tab.click("Fast forward")
  wait(1s)
  expect is_touring(tab) and 0 < percent_solid(tab) < 100
  expect holds(copy_link(tab)) == Draft { pattern: :dumbbell, mold: Pattern.dumbbell.mold() }
  expect not is_touring(tab)
  wait(18s)
  expect tab.is_visible("Scrap: 1 pocket starved")
}

test "it's disabled until there's a casting, and one that the edge has clipped opens the same" {
  set_time_limit(720s)
  sender = open_page()
  sender.click("Your own")
  expect sender.is_disabled("Copy link")
  stroke_at(sender, "Feeder", (96, 72), size: 6)
  expect sender.is_disabled("Copy link")
  stroke_at(sender, "Casting", (2, 2), size: 20)
  address = copy_link(sender)
  expect holds(address)?.mold == kept_drawing(sender)
  sender.click("Clear")
  expect sender.is_disabled("Copy link")
  sender.close()

  tab = open_page(address: address, browser: "teacher")
  expect is_empty_casting(color(tab, 9, 9)) and copy_link(tab) == address
}

type RefusingCopier {}

RefusingCopier is Copier {
  fn write(self, text: Str) -> Copier.write { :refused }
}

test "if the browser refuses, a phone shows the whole link to copy by hand"
    with Copier = RefusingCopier {} {
  set_time_limit(720s)
  tab = open_on_phone()
  tab.click("Flywheel")
  tab.click("Copy link")
  field = css("dialog textarea")
  expect tab.is_focused(field) and not tab.is_visible("Link copied")
  expect link.read(tab.value(field).cut('#').1 else "")
    == Draft { pattern: :flywheel, mold: Pattern.flywheel.mold() }
  box = tab.bounding_box(field)
  expect 0.0 < box.x < 360.0 - box.width and 0.0 < box.y < 740.0 - box.height
  expect not tab.overflows_horizontally(css("html")) and not tab.overflows_horizontally(field)
  tab.click("Close")
  expect tab.count(field) == 0
}
