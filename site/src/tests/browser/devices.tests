// The page on a phone, and in a browser that lacks a GPU or loses it.
import test_tabs { css, open_tab }
import ../helpers/browsing { canvas, let_pass, open_page, stroke }
import ../helpers/colors { color, is_steel }

with test_tabs

test "the page fits a phone" {
  set_time_limit(120s)
  tab = open_tab("/")
  tab.resize(360, 740)
  expect not tab.overflows_horizontally(css("html"))
  expect tab.bounding_box(css("canvas")).width == 360.0
}

test "a browser with no GPU is told so" {
  expect open_tab("/").is_visible("This page needs WebGPU.")
}

test "the picture comes back with the mold as it was, after the GPU has been lost" {
  set_time_limit(720s)
  tab = open_page()
  stroke(tab, "Chill", (120, 30), (160, 30))
  let_pass(tab, 0s)
  tab.lose_gpu(missing_for: 1s)
  let_pass(tab, 3s)
  expect is_steel(color(tab, 140, 30))
}
