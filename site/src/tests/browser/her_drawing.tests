// The browser keeps her drawing.
import test_tabs { BrowserTab, open_tab }
import /site/src/mold { Material, Mold }
import ../helpers/browsing {
  canvas, is_on, is_touring, kept_drawing, let_pass, open_page, stroke_at,
}
import ../helpers/colors { color, is_empty_casting, is_empty_feeder, is_sand, is_steel, is_wool }
import ../helpers/sketch { at }

with test_tabs

const unreadable = "The kept drawing couldn't be read."
const unsaved = "This browser won't save your drawing, so a reload will lose it."

fn click_and_look(tab: BrowserTab, labels: [Str]) {
  for label in labels { tab.click(label) }
  let_pass(tab, 0s)
}

fn reload(tab: BrowserTab) {
  tab.reload()
  let_pass(tab, 0s)
}

fn shows_her_drawing(tab: BrowserTab) -> Bool {
  tab.is_visible("The mold is empty")
    and is_empty_casting(color(tab, 60, 81))
    and is_empty_feeder(color(tab, 60, 51))
    and is_wool(color(tab, 120, 30))
    and is_steel(color(tab, 150, 30))
    and is_steel(color(tab, 60, 104))
}

test "her drawing outlasts a reload, the tour and another pattern, until she clears it" {
  set_time_limit(720s)
  tab = open_page()
  tab.click("Your own")
  stroke_at(tab, "Casting", (60, 80), size: 16)
  stroke_at(tab, "Feeder", (60, 50))
  stroke_at(tab, "Insulate", (120, 30))
  stroke_at(tab, "Chill", (150, 30))
  let_pass(tab, 0s)
  tab.click("Pour")
  let_pass(tab, 1500ms)
  stroke_at(tab, "Chill", (60, 104))
  let_pass(tab, 0s)
  expect tab.is_visible("Fed so far")
  drawing = kept_drawing(tab)
  expect drawing is some(mold) and Material.all.all(it => mold.materials.has(it))

  reload(tab)
  tab.click("Fast forward")
  let_pass(tab, 36s)
  expect is_on(tab, "Ingot") and not tab.is_visible("Clear")
  for _ in 0..2 {
    click_and_look(tab, ["Your own"])
    expect shows_her_drawing(tab) and kept_drawing(tab) == drawing
  }

  tab.click("Bell")
  stroke_at(tab, "Chill", (20, 20))
  click_and_look(tab, ["Your own"])
  expect shows_her_drawing(tab) and is_sand(color(tab, 20, 20)) and kept_drawing(tab) == drawing

  // Undo saves what was on the bench, so that too is the same, cell for cell.
  click_and_look(tab, ["Clear"])
  expect is_sand(color(tab, 60, 81)) and kept_drawing(tab) == Mold()
  tab.click("Undo")
  reload(tab)
  click_and_look(tab, ["Your own"])
  expect shows_her_drawing(tab) and kept_drawing(tab) == drawing

  tab.click("Clear")
  reload(tab)
  click_and_look(tab, ["Your own"])
  expect is_sand(color(tab, 60, 81)) and tab.is_visible("Draw a shape with the Casting brush.")
}

test "if what's kept can't be read, Your own is blank and says so, and a new stroke is kept" {
  set_time_limit(720s)
  tab = open_page()
  tab.store(:local, "drawing", "nonsense")
  reload(tab)
  expect tab.is_visible("Pouring") and is_touring(tab)
  click_and_look(tab, ["Your own"])
  expect tab.is_visible(unreadable) and tab.is_visible("Draw a shape with the Casting brush.")
  expect tab.stored(:local, "drawing") == "nonsense"

  stroke_at(tab, "Casting", (60, 80))
  expect not tab.is_visible(unreadable)
  reload(tab)
  click_and_look(tab, ["Your own"])
  expect is_empty_casting(color(tab, 60, 81)) and not tab.is_visible(unreadable)
}

test "if the browser won't save, the page says so, and the drawing lasts until it will" {
  set_time_limit(720s)
  tab = open_page()
  click_and_look(tab, ["Your own"])
  stroke_at(tab, "Casting", (30, 80))
  expect not tab.is_visible(unsaved)
  tab.set_storage_full(true)
  stroke_at(tab, "Casting", (60, 80))
  tab.hide()
  tab.show()
  click_and_look(tab, ["Bell", "Your own"])
  expect tab.is_visible(unsaved) and is_empty_casting(color(tab, 60, 81))
  expect castings_saved(tab, [30, 60]) == [30]

  tab.set_storage_full(false)
  stroke_at(tab, "Casting", (90, 80))
  expect not tab.is_visible(unsaved) and castings_saved(tab, [30, 60, 90]) == [30, 60, 90]
}

// Which of these places along a row are casting in what's saved.
fn castings_saved(tab: BrowserTab, across: [Int], down: Int = 80) -> List<Int> {
  drawing = kept_drawing(tab) else return []
  across.filter(x => drawing.materials[at(x, down)] == :casting)
}

// The brush starts at (96, 72). From here on the tabs have no GPU, and no time passes for a frame.
test "a stroke is saved the moment that it ends" {
  tab = open_tab("/")
  tab.click("Your own")
  tab.focus(canvas)
  tab.key_down("space")
  tab.press("shift+right")
  expect tab.stored(:local, "drawing") is none
  tab.key_up("space")
  expect castings_saved(tab, [96, 106], down: 72) == [96, 106]
}

// ## Two tabs

// Moves the brush to the right edge of the middle row, and back to `x` to dab it there.
fn dab_by_keys(tab: BrowserTab, x: Int) {
  tab.focus(canvas)
  for _ in 0..10 { tab.press("shift+right") }
  for _ in 0..(192 - x) / 2 { tab.press("left") }
  tab.press("space")
}

fn dabs_saved(tab: BrowserTab) -> List<Int> { castings_saved(tab, [136, 156, 176], down: 72) }

fn open_her_own() -> BrowserTab {
  tab = open_tab("/")
  tab.click("Your own")
  tab
}

test "opening or closing a tab saves nothing" {
  (first, second) = (open_her_own(), open_her_own())
  expect first.stored_keys(:local) == []
  dab_by_keys(first, 176)
  second.close()
  open_tab("/").close()
  first.reload()
  first.click("Your own")
  dab_by_keys(first, 156)
  expect dabs_saved(first) == [156, 176]
}

test "the later of two tabs' changes is kept, and Your own brings it to the other" {
  (first, second) = (open_her_own(), open_her_own())
  dab_by_keys(first, 176)
  dab_by_keys(second, 156)
  expect dabs_saved(first) == [156]

  // A stroke that changes nothing isn't a later change.
  dab_by_keys(first, 176)
  expect dabs_saved(first) == [156]
  first.click("Your own")
  dab_by_keys(first, 136)
  expect dabs_saved(second) == [136, 156]
}

test "undoing the choice of a pattern doesn't take back what another tab has drawn since" {
  (first, second) = (open_her_own(), open_her_own())
  dab_by_keys(first, 176)
  first.click("Bell")
  dab_by_keys(second, 156)
  first.press("control+z")
  expect dabs_saved(first) == [156]
  dab_by_keys(first, 136)
  expect dabs_saved(first) == [136, 156]
}

test "a tab that slept through another's change still finds it under Your own" {
  tab = open_her_own()
  dab_by_keys(tab, 176)
  drawing = tab.stored(:local, "drawing")
  tab.press("control+z")
  expect dabs_saved(tab) == []
  tab.store(:local, "drawing", drawing, is_heard: false)
  tab.click("Your own")
  dab_by_keys(tab, 156)
  expect dabs_saved(tab) == [156, 176]
}

test "Undo brings back what another tab has kept, though this one slept through that" {
  tab = open_her_own()
  dab_by_keys(tab, 176)
  drawing = tab.stored(:local, "drawing")
  tab.press("control+z")
  tab.store(:local, "drawing", drawing, is_heard: each(true, false))
  dab_by_keys(tab, 156)
  expect dabs_saved(tab) == [156]
  tab.press("control+z")
  expect dabs_saved(tab) == [176]
}

test "an old tab's stroke, Clear or Undo doesn't wipe out a newer drawing for good" {
  set_time_limit(720s)
  first = open_page()
  first.click("Your own")
  stroke_at(first, "Casting", (30, 30), size: 8)
  let_pass(first, 0s)
  older = kept_drawing(first)

  second = open_page()
  second.click("Your own")
  stroke_at(second, "Casting", (96, 90), size: 20)
  newer = kept_drawing(second)
  second.close()

  change = each("Chill", "Clear", "Undo")
  first.type("Brush size", "6")
  if change == "Chill" { stroke_at(first, "Chill", (160, 30)) } else { first.click(change) }
  expect castings_saved(first, [30], down: 30) == if change == "Chill" { [30] } else { [] }
  expect castings_saved(first, [96]) == []

  click_and_look(first, ["Undo"])
  expect kept_drawing(first) == newer and newer != older
  for is_reloaded in [false, true] {
    if is_reloaded {
      reload(first)
      click_and_look(first, ["Your own"])
    }

    expect is_empty_casting(color(first, 31, 32)) and is_empty_casting(color(first, 96, 90))
    expect is_sand(color(first, 160, 30))
  }
}
