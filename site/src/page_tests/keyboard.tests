// Using the page with only a keyboard, where the space bar is also the big button.
import test_tabs { css }
import ../app { charm, resume }

with test_tabs

test "space on a notice's button dismisses it, and isn't a cheer" {
  tab = resume("lift flop", [])
  tab.press("space")
  tab.press("space")
  expect tab.is_visible("New habit: The dramatic flop")

  tab.press_in("Dismiss", "space")
  expect charm(tab) == "7" and not tab.is_visible("New habit: The dramatic flop")
}
