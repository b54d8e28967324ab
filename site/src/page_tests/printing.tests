// What goes on paper.
import test_tabs { css }
import ../app { resume_graduate }

with test_tabs

const last_line = "Skills and habits are counted here too. A kick, for one, is a kind of stretch."

test "a graduate's printed book has no game under it, and the game comes back as it was" {
  set_time_limit(120s)
  tab = resume_graduate()
  game = css(".stage, .toolbar, #cheer, .lesson")
  (screen, boxes) = (tab.screen(), tab.bounding_boxes(game))

  tab.click("Baby book")
  tab.set_printing(true)
  expect tab.count(css("#skills .learned")) == 5
  expect tab.is_visible("The Book of Pip") and tab.is_visible(last_line)
  expect not tab.is_visible(game)

  tab.set_printing(false)
  tab.click("Close")
  expect tab.screen() == screen and tab.bounding_boxes(game) == boxes
}
