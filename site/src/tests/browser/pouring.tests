// Pour, Pause and Fast forward, and the tour.
import test_tabs { BrowserTab, css, wait }
import ../helpers/browsing {
  drops_solid, figures, is_on, is_touring, let_pass, moment, open_page, stroke,
}
import ../helpers/colors { color, is_molten, is_steel }

with test_tabs

test "Pause stops the freezing" {
  set_time_limit(720s)
  tab = open_page()
  let_pass(tab, 1500ms)
  tab.click("Pause")
  before = figures(tab)
  wait(1s)
  expect figures(tab) == before
  tab.click("Pause")
  wait(1s)
  expect figures(tab) != before
}

fn moments_in_a_second(tab: BrowserTab) -> Int {
  wait(2s)
  before = moment(tab)
  wait(1s)
  moment(tab) - before
}

test "pouring ends a pause but not fast forward, and Pause twice goes back to the usual speed" {
  set_time_limit(720s)
  tab = open_page()
  for label in ["Anvil", "Pause", "Pour"] { tab.click(label) }
  expect not is_on(tab, "Pause") and moments_in_a_second(tab) == 60

  for label in ["Fast forward", "Pour again"] { tab.click(label) }
  expect is_on(tab, "Fast forward") and moments_in_a_second(tab) == 300

  for _ in 0..2 { tab.click("Pause") }
  expect not is_on(tab, "Pause") and not is_on(tab, "Fast forward")
  expect moments_in_a_second(tab) == 60
}

// How much has frozen at a given moment depends on the grains.
test "each pour of the same mold has different grains" {
  set_time_limit(720s)
  tab = open_page()
  var solids = Set<Text>()
  for _ in 0..3 {
    tab.click("Pour again")
    wait(3s)
    solids.add(drops_solid(tab))
  }

  expect solids.size == 3 and not solids.has("0")
}

// Both orders wait for the GPU to come back, so the page hasn't yet seen that the mold is bare.
test "Pour does nothing just after the mold has been cleared" {
  set_time_limit(720s)
  tab = open_page()
  tab.lose_gpu(missing_for: 1s)
  wait(300ms)
  tab.click("Your own")
  tab.press("p")
  let_pass(tab, 6s)
  expect tab.texts(css(".verdict h2")) == ["The mold is empty"]
}

test "left alone, the page goes on to the cure, and a stroke ends that tour" {
  set_time_limit(720s)
  tab = open_page()
  tab.click("Fast forward")
  let_pass(tab, 12s)
  expect is_touring(tab) and tab.is_visible("Scrap: 1 pocket starved")

  let_pass(tab, 4s)
  expect is_molten(color(tab, 142, 45)) and tab.is_visible("Fed so far")

  // A chill can be added without spoiling the pour.
  stroke(tab, "Chill", (96, 108), (100, 108))
  let_pass(tab, 0s)
  expect is_steel(color(tab, 96, 110)) and is_molten(color(tab, 142, 45))
  expect not is_touring(tab)
}
