// What the picture shows of a pour, from the ladle to the etch.
import test_tabs { TestColor, css }
import ../helpers/browsing { casting_cavity, figures, let_pass, open_page, point_at, stroke }
import ../helpers/colors {
  color, colors_across, is_cavity, is_dye, is_empty_casting, is_hot_solid, is_molten, is_mote,
  is_sand, is_spark, is_spot, is_starved, is_wool,
}

with test_tabs

test "the page opens by pouring a dumbbell, which freezes from the walls in" {
  set_time_limit(720s)
  tab = open_page()
  expect tab.is_visible("Pouring") and is_molten(color(tab, 142, 115))
  expect is_empty_casting(color(tab, 142, 76)) and is_molten(color(tab, 49.5, 6))
  expect [8.0, 9.0, 10.0].any(y => colors_across(tab, 36, 44, y).any(is_spark))

  let_pass(tab, 1500ms)
  expect is_sand(color(tab, 49.5, 7))

  // The saw line between the feeder and the ball is dashed.
  expect 1 < colors_across(tab, 45, 55, 67.1).count(it => not is_molten(it)) < 9
  expect is_molten(color(tab, 142, 96)) and is_molten(color(tab, 142, 120))
  expect is_molten(color(tab, 50, 19)) and is_wool(color(tab, 31, 45))
  expect is_sand(color(tab, 96, 75)) and is_sand(color(tab, 142, 40))

  let_pass(tab, 7s)
  expect is_hot_solid(color(tab, 50, 120)) and is_molten(color(tab, 50, 96))
  expect not is_molten(color(tab, 50, 19)) and is_molten(color(tab, 50, 30))
  expect [40.0, 48.0, 56.0].any(y => colors_across(tab, 36, 64, y).any(is_mote))

  // Along the front, dendrites alternate with the liquid between them.
  expect [113.0, 114.0, 115.0, 116.0, 117.0].sum(y => shores(colors_across(tab, 36, 64, y))) > 14
}

fn shores(colors: [TestColor]) -> Int {
  List
    .filled_by(colors.size - 1, k => is_molten(colors[k]) != is_molten(colors[k + 1]))
    .count(it => it)
}

test "the far ball is cut off, and is etched with just the hollow that was foretold" {
  set_time_limit(720s)
  tab = open_page()
  tab.click("Fast forward")
  let_pass(tab, 0s)
  expect tab.is_visible("Fed so far") and tab.texts(css(".hollow-label")) == []

  let_pass(tab, 1s)
  expect is_starved(color(tab, 142, 96)) and is_molten(color(tab, 50, 96))
  expect tab.is_visible("1 pocket cut off") and tab.texts(css(".hollow-label")) == ["Cut off"]

  // Its size varies a little with the grains, which are different in each pour.
  foretold = tab.texts(css(".verdict p"))[0]
    .replace("With no path to a feeder, ", "")
    .replace(" must end up hollow.", "")
  size = foretold.replace(" mm²", "").to_float() else panic("there's no figure in {foretold}")
  expect 110.0 < size < 116.0

  let_pass(tab, 6s)
  expect tab.is_visible("Scrap: 1 pocket starved")
    and tab.texts(css(".hollow-label")) == ["{foretold} in all"]
  expect figures(tab)[..4] == ["3,546,240", "3,546,240", "0", "461.8 mm²"]
  expect casting_cavity(tab) == foretold and figures(tab)[4].starts_with("34")
  expect is_cavity(color(tab, 142, 80)) and is_cavity(color(tab, 50, 22))
  expect not is_cavity(color(tab, 50, 80))
  expect colors_across(tab, 130, 154, 80).any(is_dye)

  expect is_sand(color(tab, 80, 108))

  // The label stands just above the hollow, whose top is at about (142, 75).
  label = tab.bounding_box(css(".hollow-label"))
  expect (label.x + label.width / 2.0 - 426.0).abs() < 15.0
    and 195.0 < label.y + label.height < 225.0

  // The grains are both blue and gold, and they shimmer when the lamp is moved.
  grains = colors_across(tab, 30, 70, 110)
  expect grains.count(it => it.b > it.r + 30) > 4 and grains.count(it => it.r > it.b + 30) > 4
  expect not grains.any(is_spot)
  tab.click("Pause")
  point_at(tab, (100, 60))
  let_pass(tab, 0s)
  lit = colors_across(tab, 30, 70, 110)
  expect List.filled_by(40, k => (lit[k].g - grains[k].g).abs()).count(it => it > 25) > 8

  // The ball's skin froze long before its middle.
  tab.click("Show the order of freezing")
  let_pass(tab, 0s)
  expect color(tab, 50, 123).g + 40 < color(tab, 50, 96).g
    and color(tab, 50, 123).b > color(tab, 50, 123).r

  // The hollow stays marked while the rigging is changed, until another pattern is chosen.
  stroke(tab, "Chill", (142, 128), (150, 128))
  let_pass(tab, 0s)
  expect tab.is_visible("The mold is empty") and colors_across(tab, 138, 146, 80).any(is_dye)
  tab.click("Bell")
  tab.click("Undo")
  let_pass(tab, 0s)
  expect is_empty_casting(color(tab, 142, 80))
}

test "a cure for the ingot freezes sound" {
  set_time_limit(720s)
  tab = open_page()
  tab.click("Ingot")
  tab.click("Show a cure")
  tab.click("Fast forward")
  let_pass(tab, 6s)
  expect tab.has_text(css(".verdict-good h2"), "Sound") and tab.texts(css(".hollow-label")) == []
  expect casting_cavity(tab) == "0.0 mm²" and not is_cavity(color(tab, 96, 58))
}
