// Keeping the baby between visits.
import test_tabs { css, open_tab, wait }
import ../app { charm, mood, points, resume, start }

with test_tabs

test "a reload finds the same baby, napping" {
  tab = open_tab("/")
  tab.type("Baby's name", "Ada")
  tab.click("Wild")
  tab.click("Start with a kick")
  wait(5s)
  tab.press("space")
  (strip, lesson) = (tab.texts(css("#recent li")), tab.texts(css(".lesson")))
  tab.reload()
  expect tab.texts(css("#recent li")) == strip and tab.texts(css(".lesson")) == lesson
  expect tab.is_visible("Ada's likeliest way there") and charm(tab) == "7" and mood(tab) == "asleep"
  expect tab.attribute("Wild", "aria-pressed") == "true"
}

test "two tabs share one baby, and only one of them plays at a time" {
  first = start()
  wait(3s)
  second = open_tab("/")
  second.press("space")
  wait(3s)
  expect mood(first) == "asleep" and second.count(css("#recent li")) == 4
  expect first.texts(css("#recent li")) == second.texts(css("#recent li"))
}

test "a save that can't be true gives a new baby" {
  expect resume(each("lift lift", "somersault"), []).is_visible("Start with a kick")
}

test "the game goes on when nothing can be saved" {
  tab = start()
  tab.set_storage_full(true)
  wait(4s)
  tab.press("space")
  expect tab.count(css("#recent li")) == 3 and points(tab).last() == "+100"
}

test "three hours of play still load, add up and go on" {
  set_time_limit(120s)
  tab = resume("lift straighten flop ".repeat(3000), List.filled_by(1000, i => i * 9 + 2))
  tab.press("space")
  wait(2s)
  tab.click("Baby book")
  expect tab.texts(css("#totals")) == ["9,001 wriggles and 1,000 cheers so far"]
  expect tab.texts(css("#skills li:first-child b")) == ["3,000 times"]
}
