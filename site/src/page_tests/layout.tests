// Where things are on the screen during play, whatever the page is saying.
import test_tabs { BoundingBox, BrowserTab, css, wait }
import ../app { resume }

with test_tabs

data Screen { width: Int, height: Int }

const phones: List<Screen> = [
  Screen { width: 667, height: 375 },
  Screen { width: 844, height: 390 },
  Screen { width: 932, height: 430 },
  Screen { width: 360, height: 640 },
  Screen { width: 390, height: 800 },
]

// The height of three lines of the verdict, in pixels.
const three_lines = 62.0

fn Screen.holds(self, box: BoundingBox) -> Bool {
  box.x >= 0.0
    and box.y >= 0.0
    and box.x + box.width <= F64(@width)
    and box.y + box.height <= F64(@height)
}

fn are_apart(tab: BrowserTab, these: Str, those: Str) -> Bool {
  others = tab.bounding_boxes(css(those))
  tab.bounding_boxes(css(these)).all(box => not others.any(other => box.overlaps(other)))
}

test "on a phone, a late cheer leaves the button where it was, and its notice covers nothing" {
  set_time_limit(120s)
  screen = each(phones)
  tab = resume("lift straighten flop", [])
  tab.resize(screen.width, screen.height)
  tab.press("space")
  button = tab.bounding_box("Cheer!")
  tab.press("space")
  wait(300ms)

  expect tab.texts(css("#verdict")) == ["A beat late. “Flop” got more than the kick."]
  verdict = tab.bounding_box(css("#verdict"))
  expect screen.holds(verdict) and verdict.height <= three_lines
  expect screen.holds(button) and tab.bounding_box("Cheer!") == button
  expect tab.is_visible("New habit: The dramatic flop")
  expect are_apart(tab, ".toast", "#latest, #cheer, .toolbar button")
}
