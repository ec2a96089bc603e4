import test_tabs { css, open_tab }
import ./looking {
  color, is_empty_casting, is_empty_feeder, is_hot_solid, is_molten, is_sand, is_steel, is_wool,
  let_pass, open_foundry, point_at, stroke,
}

with test_tabs

test "the page opens by pouring a dumbbell, which freezes from the walls in" {
  set_time_limit(120s)
  tab = open_foundry()
  let_pass(tab, 1500ms)
  expect is_molten(color(tab, 142, 96)) and is_molten(color(tab, 142, 120))
  expect is_molten(color(tab, 50, 19)) and is_wool(color(tab, 31, 45))
  expect is_sand(color(tab, 96, 75)) and is_sand(color(tab, 142, 40))

  let_pass(tab, 7s)
  expect is_hot_solid(color(tab, 142, 120)) and is_molten(color(tab, 142, 96))
  expect not is_molten(color(tab, 50, 19)) and is_molten(color(tab, 50, 30))
}

test "each tool leaves its own material where it's dragged, and Undo takes that back" {
  set_time_limit(120s)
  tab = open_foundry()
  tab.click("Your own")
  let_pass(tab, 0s)
  expect tab.is_disabled("Pour") and is_sand(color(tab, 142, 96))

  for k, tool in ["Casting", "Feeder", "Insulate", "Chill"] {
    stroke(tab, tool, (30.0, 30.0 + 25.0 * F64(k)), (120.0, 30.0 + 25.0 * F64(k)))
  }

  stroke(tab, "Erase", (100.0, 80.0), (100.0, 30.0))
  let_pass(tab, 0s)
  expect is_empty_casting(color(tab, 60, 31)) and is_empty_feeder(color(tab, 60, 56))
  expect is_wool(color(tab, 60, 80)) and is_steel(color(tab, 60, 105))
  expect is_sand(color(tab, 100, 56)) and is_empty_casting(color(tab, 100, 31))
  expect tab.is_enabled("Pour")

  tab.click("Undo")
  let_pass(tab, 0s)
  expect is_empty_feeder(color(tab, 100, 56))
}

test "the brush is outlined at its size, around the pointer" {
  set_time_limit(120s)
  tab = open_foundry()
  tab.type("Brush size", "15")
  point_at(tab, 142, 30)
  let_pass(tab, 0s)
  expect color(tab, 157, 30).b > 100 and is_sand(color(tab, 148, 30))
}

test "the picture comes back with the mold as it was, after the GPU has been lost" {
  set_time_limit(120s)
  tab = open_foundry()
  stroke(tab, "Chill", (120.0, 30.0), (160.0, 30.0))
  let_pass(tab, 0s)
  tab.lose_gpu(missing_for: 1s)
  let_pass(tab, 3s)
  expect is_steel(color(tab, 140, 30))
}

test "a browser with no GPU is told so" {
  expect open_tab("/").is_visible("This page needs WebGPU.")
}
