// What goes on paper.
import test_tabs { css }
import ../app { resume, resume_graduate, wake }

with test_tabs

const last_line = "Skills and habits are counted here too. A kick, for one, is a kind of stretch."

test "a graduate's printed book has no game under it, and the game comes back as it was" {
  set_time_limit(120s)
  tab = resume_graduate()
  game = css(".stage, .toolbar, #cheer, .lesson")
  (screen, boxes) = (tab.screen(), tab.bounding_boxes(game))

  tab.click("Baby book")
  tab.set_printing(true)
  expect tab.count(css("#skills .learned")) == 5
  expect tab.texts(css("#tricks h4"))
    == ["Sleepwalker", "Water-skier", "Goalpost", "Thinker", "Pretzel"]
  expect tab.is_visible("The Book of Pip") and tab.is_visible(last_line)
  expect not tab.is_visible(game)

  tab.set_printing(false)
  tab.click("Close")
  expect tab.screen() == screen and tab.bounding_boxes(game) == boxes
}

test "whatever else is on the screen, a printout holds the whole book and nothing more" {
  set_time_limit(120s)
  tab = resume("lift flop", [])
  tab.set_storage_full(true)
  wake(tab)
  tab.press("space")
  tab.click("Baby book")
  if each(false, true) { tab.click("New baby") }
  expect tab.is_visible("New habit: The dramatic flop") and tab.is_visible(css("#notices"))

  parts = css("dialog.book > :not(.close, footer, .toasts, #notices)")
  on_screen = tab.texts(parts)
  tab.set_printing(true)
  for (width, height) in [(360, 640), (667, 375), (720, 960), (1280, 800)] {
    tab.resize(width, height)
    expect not tab.is_visible(css("body :not(dialog.book, dialog.book *, :has(dialog.book))"))
    expect not tab.is_visible(css(".close, footer, .toasts, #notices"))
    expect tab.texts(parts) == on_screen

    // A book that had to be scrolled would lose its ends on paper.
    book = tab.bounding_box(css("dialog.book"))
    for part in tab.bounding_boxes(parts) {
      expect book.y <= part.y and part.y + part.height <= book.y + book.height
    }
  }
}

test "with the book closed, a printout still shows the game" {
  tab = resume("lift", [])
  tab.set_printing(true)
  expect tab.is_visible(css(".stage")) and tab.is_visible(css(".lesson"))
}
