// Copy link, on the page. Each link is opened in a browser that has never seen the page.
import test_tabs { BrowserTab, css, open_tab, wait }
import ./drafting { Draft }
import ./link
import ./tests/helpers/looking {
  color, is_empty_casting, is_sand, is_steel, is_wool, let_pass, moment, open_foundry, share,
  stroke,
}
import ./page/links { Copier }
import ./patterns { Pattern }

with test_tabs

const tour = "Tour the patterns"

// Presses Copy link, and gives what was copied from its path on.
fn copy_link(tab: BrowserTab) -> Text {
  tab.click("Copy link")
  expect tab.is_visible("Link copied")
  copied = tab.copied() else panic("nothing was copied")
  expect copied.starts_with("http") and copied.size < 2000
  "/{copied.cut_text("://").1?.cut('/').1 else panic("{copied} has no path")}"
}

fn holds(address: Str) -> Draft? { link.read(try address.strip_prefix("/#")) }

fn draw(tab: BrowserTab, tool: Str, size: Int, from: (F64, F64), to: (F64, F64)) {
  tab.type("Brush size", "{size}")
  stroke(tab, tool, from, to)
}

fn pour_to_end(tab: BrowserTab) {
  tab.click("Pour")
  tab.click("Fast forward")
  wait(9s)
  expect share(tab) == 100
}

fn drops_poured(tab: BrowserTab) -> Text { tab.texts(css(".ledger dd"))[0] }

test "a rigged anvil opens with its strokes and its lesson, waits unpoured, and passes" {
  set_time_limit(720s)
  sender = open_foundry()
  sender.click("Anvil")
  draw(sender, "Insulate", 12, (96.0, 86.0), (114.0, 86.0))
  draw(sender, "Chill", 8, (65.0, 131.0), (145.0, 131.0))
  address = copy_link(sender)
  sender.close()

  tab = open_foundry(address: address, browser: "teacher")
  expect is_wool(color(tab, 88, 86)) and is_steel(color(tab, 105, 135))
  expect tab.has_text(css(".verdict"), "The foot is fed through the waist.")
  expect tab.is_visible("Show a cure") and not tab.is_checked(tour)
  wait(30s)
  expect tab.is_visible("The mold is empty")
  pour_to_end(tab)
  expect drops_poured(tab) == "3,185,280"
  expect tab.has_text(css(".verdict-good"), "The casting is 80% of the mold.")
}

test "her own drawing opens with no lesson or cure, and its path closes" {
  set_time_limit(720s)
  sender = open_foundry()
  sender.click("Your own")
  draw(sender, "Casting", 20, (96.0, 90.0), (96.0, 90.0))
  draw(sender, "Feeder", 3, (96.0, 50.0), (96.0, 72.0))
  draw(sender, "Feeder", 20, (96.0, 30.0), (96.0, 35.0))
  address = copy_link(sender)
  sender.close()

  tab = open_foundry(address: address, browser: "teacher")
  expect tab.count(css(".verdict .muted")) == 0 and not tab.is_visible("Show a cure")
  pour_to_end(tab)
  expect drops_poured(tab) == "1,352,640"
  expect tab.texts(css(".causes strong")) == ["Its path closed"]
  size = tab.texts(css(".mark"))[0].strip_suffix(" mm² in all")?.to_float() else panic("no size")
  expect (size - 57.0).abs() < 1.0 and tab.stored_keys(:local) == []
}

test "each pattern and cure has a short link, and a link from the opened mold is the same" {
  set_time_limit(720s)
  pattern = each(Pattern.dumbbell, :ingot, :anvil, :bell, :flywheel)
  sender = open_foundry()
  for (label, mold) in [(pattern.title, pattern.mold()), ("Show a cure", pattern.cured())] {
    sender.click(label)
    address = copy_link(sender)
    expect holds(address) == Draft { pattern, mold }

    tab = open_tab(address, browser: label)
    expect copy_link(tab) == address
    tab.close()
  }
}

test "while she's wound back it copies her latest mold, and the pour stays where it is" {
  set_time_limit(720s)
  sender = looking.wound_before_chill()
  (shown, end) = (moment(sender), sender.attribute("Timeline", "max"))
  address = copy_link(sender)
  let_pass(sender, 1s)
  expect moment(sender) == shown and share(sender) == 20 and is_sand(color(sender, 96, 119))
  expect sender.attribute("Timeline", "max") == end
  sender.press_in("Timeline", "end")
  wait(1s)
  expect share(sender) == 100
  sender.close()

  expect is_steel(color(open_foundry(address: address, browser: "teacher"), 96, 119))
}

test "it ends the tour, and the pour goes on to its end" {
  set_time_limit(720s)
  tab = open_foundry()
  tab.click("Fast forward")
  wait(1s)
  expect tab.is_checked(tour) and 0 < share(tab) < 100
  expect holds(copy_link(tab)) == Draft { pattern: :dumbbell, mold: Pattern.dumbbell.mold() }
  expect not tab.is_checked(tour)
  wait(18s)
  expect tab.is_visible("Scrap: 1 pocket starved")
}

test "it's disabled until there's a casting, and one that the edge has clipped opens the same" {
  set_time_limit(720s)
  sender = open_foundry()
  sender.click("Your own")
  expect sender.is_disabled("Copy link")
  draw(sender, "Feeder", 6, (96.0, 72.0), (96.0, 72.0))
  expect sender.is_disabled("Copy link")
  draw(sender, "Casting", 20, (2.0, 2.0), (2.0, 2.0))
  address = copy_link(sender)
  expect holds(address)?.mold == looking.saved(sender)
  sender.click("Clear")
  expect sender.is_disabled("Copy link")
  sender.close()

  tab = open_foundry(address: address, browser: "teacher")
  expect is_empty_casting(color(tab, 9, 9)) and copy_link(tab) == address
}

type RefusingCopier {}

RefusingCopier is Copier {
  fn write(self, text: Str) -> Copier.write { :refused }
}

test "if the browser refuses, a phone shows the whole link to copy by hand"
    with Copier = RefusingCopier {} {
  set_time_limit(720s)
  tab = open_foundry()
  tab.resize(360, 740)
  tab.click("Flywheel")
  tab.click("Copy link")
  field = css("dialog textarea")
  expect tab.is_focused(field) and not tab.is_visible("Link copied")
  expect link.read(tab.value(field).cut('#').1 else "")
    == Draft { pattern: :flywheel, mold: Pattern.flywheel.mold() }
  box = tab.bounding_box(field)
  expect 0.0 < box.x < 360.0 - box.width and 0.0 < box.y < 740.0 - box.height
  expect not tab.overflows_horizontally(css("html")) and not tab.overflows_horizontally(field)
  tab.click("Close")
  expect tab.count(field) == 0
}
