// The example at the top of README.md, step by step.
import test_tabs { css }
import ../helpers/browsing { open_page, pour_to_end, says_yield, stroke, stroke_at }

with test_tabs

test "the anvil is scrap as it comes, says why, and passes once it's mended" {
  set_time_limit(720s)
  tab = open_page()
  tab.click("Anvil")
  pour_to_end(tab)
  expect tab.is_visible("Scrap: 1 pocket starved")
  expect tab.texts(css(".causes strong")) == ["Its path closed"]
  expect tab.is_visible("Keep the path warm, or chill this part so that it freezes first.")

  stroke_at(tab, "Insulate", (105, 86), size: 20)
  stroke(tab, "Chill", (62, 131), (148, 131))
  pour_to_end(tab)
  expect tab.has_text(css(".verdict h2"), "Sound") and says_yield(tab, 80)
}
