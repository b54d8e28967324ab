// The example in README.md, step by step.
import test_tabs { css, open_tab, wait }
import ../app { totals, young_ada }

with test_tabs

test "the example in README.md runs as shown" {
  tab = open_tab(young_ada)
  expect tab.is_visible("Ada has come to play.")
  expect totals(tab) == "27 wriggles and 9 cheers so far"

  for button in ["Drowsy", "Wake up"] { tab.click(button) }

  wait(1s)
  tab.click("Cheer!")
  expect tab.texts(css("#verdict")) == ["A beat late. “Flop” got more than the toe grab."]
  expect tab.is_visible("New habit: The dramatic flop")
  tab.click("Baby book")
  expect tab.texts(css("#habits h4")) == ["The dramatic flop"]
}
