// The picture shows all of the metal that's judged, and shows it joined only where it is.
import random
import test_tabs { BrowserTab, TestColor, css, wait }
import /site/src/mold { Material, Mold }
import /site/src/shapes { box }
import ../helpers/browsing {
  casting_cavity, drops_poured, latest_moment, let_pass, load_drawing, open_on_phone, open_page,
  pour_to_end, says_yield, slide_to, stroke, stroke_all, stroke_at,
}
import ../helpers/colors { color, colors_across, is_sand }
import ../helpers/drawings { fed_ball, missed_strip }
import ../helpers/sketch { at }

with test_tabs

fn open_wide() -> BrowserTab {
  tab = open_page()
  tab.resize(1000, 740)
  tab
}

// The brush's outline would otherwise be in the picture.
fn put_brush_away(tab: BrowserTab) { tab.hover("Undo") }

type View = empty | etch | map | pour

// The pour is seen at 10% solid, and it's then wound to its end again.
fn in_each_view(tab: BrowserTab, look: fn(View)) {
  put_brush_away(tab)
  for it in View.all {
    match it {
      :empty => {}
      :etch => pour_to_end(tab)
      :map => tab.click("Show the order of freezing")
      :pour => {
        tab.click("Show the order of freezing")
        slide_to(tab, 10)
      }
    }

    let_pass(tab, 0s)
    look(it)
  }

  tab.type("Timeline", "{latest_moment(tab)}")
  wait(1s)
}

// In a pour, the liquid's light spills over the sand.
fn is_wall(it: TestColor, seen: View) -> Bool {
  if seen == :pour { 150 > it.r > it.g > it.b and it.g < 85 } else { is_sand(it) }
}

fn is_liquid(it: TestColor) -> Bool { it.r > 200 and it.r > it.b + 70 }

// Sand is dim and nearly gray, and metal is brighter than it in any view.
fn is_metal(it: TestColor) -> Bool { max(it.r, max(it.g, it.b)) > 85 }

test "a feeder that stops a millimeter short has a wall under it, and one that doesn't has none" {
  set_time_limit(720s)
  tab = open_wide()
  tab.click("Your own")
  stroke(tab, "Casting", (60, 90), (130, 90), size: 15)
  stroke(tab, "Feeder", (76, 54), (116, 54), size: 20)
  in_each_view(tab, seen => {
    expect colors_across(tab, 76, 117, 74.5).filter(it => not is_wall(it, seen)) == []

    // No saw line's dashes lie along it.
    if seen == :pour { expect colors_across(tab, 84, 108, 73.6).all(is_liquid) }
  })

  expect (drops_poured(tab), casting_cavity(tab)) == ("2,726,400", "176.0 mm²")
    and tab.is_visible("Never touched a feeder")
  expect tab.has_text(css(".verdict h2"), "Scrap")

  stroke(tab, "Feeder", (76, 55), (116, 55), size: 20)
  put_brush_away(tab)
  let_pass(tab, 0s)
  expect not colors_across(tab, 76, 117, 74.5).any(is_sand)
  pour_to_end(tab)
  expect drops_poured(tab) == "2,764,800" and says_yield(tab, 48)
}

test "on a phone, two round ends show as one body only once they meet" {
  set_time_limit(720s)
  tab = open_on_phone()
  tab.click("Your own")
  stroke_at(tab, "Casting", (96, 100), size: 20)
  stroke(tab, "Feeder", (96, 30), (96, 59), size: 20)
  in_each_view(tab, seen => {
    expect colors_across(tab, 92, 101, 79.5).filter(it => not is_wall(it, seen)) == []
  })

  expect casting_cavity(tab) == "79.0 mm²" and tab.is_visible("Never touched a feeder")

  stroke(tab, "Feeder", (96, 59), (96, 70), size: 20)
  in_each_view(tab, seen => {
    expect not colors_across(tab, 92, 101, 79.5).all(it => is_wall(it, seen))
    if seen == :pour { expect is_liquid(color(tab, 96, 78.5)) }
  })

  expect says_yield(tab, 32)
}

test "a strip that the eraser missed is there to be seen" {
  set_time_limit(720s)
  tab = if each(true, false) { open_wide() } else { open_on_phone() }
  tab.click("Your own")
  stroke_all(tab, fed_ball + missed_strip)
  in_each_view(tab, seen => {
    strip = List.filled_by(40, k => color(tab, 134.5, F64(70 + k)))
    if seen == :empty {
      expect strip.filter(it => not (it.b > it.r > 50)) == []
    } else {
      expect strip.filter(it => not is_metal(it)) == []
    }

    expect is_sand(color(tab, 132.5, 80)) and is_sand(color(tab, 136.5, 80))
  })

  expect (drops_poured(tab), casting_cavity(tab)) == ("1,371,840", "4.0 mm²")
    and tab.has_text(css(".verdict h2"), "Scrap")
}

// ## Any cells

fn lay(edit mold: Mold, material: Material, x: Int, y: Int, width: Int = 1, height: Int = 1) {
  area = box(F32(x), F32(y), F32(x + width), F32(y + height))
  mold.erase(area, :casting)
  mold.paint(area, material)
}

// There are just under two of a phone's pixels across a cell, and these are the nearest to its
// middle.
fn colors_in(tab: BrowserTab, x: Int, y: Int) -> List<TestColor> {
  [0.27, 0.73].flat_map(dy => [0.27, 0.73].map(dx => color(tab, F64(x) + dx, F64(y) + dy)))
}

fn is_wall_of(material: Material, it: TestColor, seen: View) -> Bool {
  match material {
    :insulation => 90 < it.b <= it.g <= it.r < it.b + 60
    :chill => it.b > 90 and it.b > it.r + if seen == :pour { -30 } else { 25 }
    else => is_wall(it, seen)
  }
}

// Every eight cells take fifteen pixels, so things that are nine apart lie in each way on those.
test "on a phone, any wall and any lone cell of metal show in each view, wherever they lie" {
  set_time_limit(720s)
  var drawing = Mold(), walls = List<(Material, Int, Int)>(), lone = List<(Int, Int)>()
  lay(edit drawing, :casting, 150, 110, 12, 12)
  lay(edit drawing, :feeder, 10, 10, 24, 81)
  lay(edit drawing, :feeder, 10, 100, 81, 24)
  for k in 0..8 {
    for n, material in [Material.sand, :insulation, :chill] {
      lay(edit drawing, material, 10 + 8 * n, 18 + 9 * k, width: 8)
      lay(edit drawing, material, 18 + 9 * k, 100 + 8 * n, height: 8)
      walls.extend([(material, 14 + 8 * n, 18 + 9 * k), (material, 18 + 9 * k, 104 + 8 * n)])
    }

    // They're feeder, since a lone cell of casting would be covered by its spot.
    for n in 0..8 {
      lay(edit drawing, :feeder, 100 + 9 * k, 20 + 9 * n)
      lone.push((100 + 9 * k, 20 + 9 * n))
    }
  }

  tab = open_on_phone()
  load_drawing(tab, drawing)
  in_each_view(tab, seen => {
    hidden = walls.filter(
      ((material, x, y)) => not colors_in(tab, x, y).any(it => is_wall_of(material, it, seen))
    )
    unseen = lone.filter(((x, y)) => not colors_in(tab, x, y).any(is_metal))
    expect (seen, hidden, unseen) == (seen, [], [])
  })
}

test "among random cells, the liquid is just where the metal is, and joins only by their sides" {
  set_time_limit(720s)
  var drawing = Mold(), dice = random.new(1)
  lay(edit drawing, :casting, 150, 110, 12, 12)

  // The metal is sparse on the left, and dense on the right.
  for y in 20..40 {
    for x in 20..60 {
      packing = [Material.sand, :insulation, :chill][dice.below(3)]
      lay(edit drawing, if dice.below(48) < x - 16 { :feeder } else { packing }, x, y)
    }
  }

  tab = open_on_phone(pixel_ratio: 4.0)
  load_drawing(tab, drawing)
  wait(250ms)
  tab.click("Pour")
  wait(2s)
  tab.type("Timeline", "0")
  let_pass(tab, 0s)

  // This looks at each cell's middle, each side that it shares with its like, and each corner where
  // two cells of metal meet and nothing joins them.
  var wrong = List<(F64, F64)>()
  for y in 20..40 {
    for x in 20..60 {
      [here, right, below, across] = [(0, 0), (1, 0), (0, 1), (1, 1)].map(
        ((dx, dy)) => drawing.materials[at(x + dx, y + dy)] == :feeder
      ) else panic("there are four")
      var places: List<(F64, F64, Bool)> = [(0.5, 0.5, here)]
      if here == right { places.push((1.0, 0.5, here)) }
      if here == below { places.push((0.5, 1.0, here)) }
      if here == across and right == below and here != right { places.push((1.0, 1.0, false)) }
      for (dx, dy, is_open) in places {
        if is_liquid(color(tab, F64(x) + dx, F64(y) + dy)) != is_open {
          wrong.push((F64(x) + dx, F64(y) + dy))
        }
      }
    }
  }

  expect wrong == []
}
