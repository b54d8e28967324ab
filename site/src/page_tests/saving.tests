// Keeping the baby between visits.
import random
import test_tabs { BrowserTab, css, open_tab, wait }
import ../app { big_button, charm, mood, points, resume, start, totals }

with test_tabs

test "a reload finds the same baby, napping" {
  tab = open_tab("/")
  tab.type("Baby's name", "Ada")
  tab.click("Wild")
  tab.click("Start with a kick")
  wait(5s)
  tab.press("space")
  (strip, lesson) = (tab.texts(css("#recent li")), tab.texts(css(".lesson")))
  tab.reload()
  expect tab.texts(css("#recent li")) == strip and tab.texts(css(".lesson")) == lesson
  expect tab.is_visible("Ada's likeliest way there") and charm(tab) == "7" and mood(tab) == "asleep"
  expect tab.attribute("Wild", "aria-pressed") == "true"
}

test "a newborn keeps its name and its skin tone through a reload" {
  tab = open_tab("/")
  tab.type("Baby's name", "Ada")
  tab.reload()
  expect tab.value("Baby's name") == "Ada"

  tab.click("Deep")
  tab.reload()
  expect tab.is_checked("Deep")
}

test "two tabs share one baby, and only one of them plays at a time" {
  first = start()
  wait(3s)
  second = open_tab("/")
  second.press("space")
  wait(3s)
  expect mood(first) == "asleep" and second.count(css("#recent li")) == 4
  expect first.texts(css("#recent li")) == second.texts(css("#recent li"))
}

type Turn = press | nap | reload | wait_a_little | wait_a_beat

fn baby_as_shown(tab: BrowserTab) -> (List<Text>, Text?) {
  (tab.texts(css("#recent li, .lesson")), charm(tab))
}

fn pass(time: Duration, edit total: Duration) {
  wait(time)
  total += time
}

test "whatever two tabs do by turns, they show one baby, and no cheer is lost or doubled" {
  set_time_limit(120s)
  tabs = [resume("lift straighten", [2]), open_tab("/")]
  for tab in tabs { tab.set_frame_rate(10) }

  // It takes a press, a wait and another press to cheer, so those come up most.
  turns = Turn.all[..] + [Turn.press, :press, :press, :wait_a_beat]
  var dice = random.new(each(0..4)), cheers = 1, awake_for = 0s
  for _ in 0..60 {
    tab = tabs[dice.below(2)]
    is_awake = tab.is_visible("Cheer!")
    match turns[dice.below(turns.size)] {
      :press => {
        if not is_awake { awake_for = 0s } else if awake_for >= 500ms { cheers += 1 }

        tab.press_in(big_button, "enter")
      }
      :nap => if is_awake { tab.press_in("Nap", "enter") }
      :reload => tab.reload()
      :wait_a_little => pass(200ms, edit awake_for)
      :wait_a_beat => pass(1400ms, edit awake_for)
    }

    expect baby_as_shown(tabs[0]) == baby_as_shown(tabs[1])
    expect tabs.count(it => it.is_visible("Cheer!")) <= 1
  }

  expect cheers > 3
  for tab in tabs { expect totals(tab).contains(" and {cheers} cheer") }
}

test "the game goes on when nothing can be saved" {
  tab = start()
  tab.set_storage_full(true)
  wait(4s)
  tab.press("space")
  expect tab.count(css("#recent li")) == 3 and points(tab).last() == "+100"
}

test "three hours of play still load, add up and go on" {
  set_time_limit(120s)
  tab = resume("lift straighten flop ".repeat(3000), List.filled_by(1000, i => i * 9 + 2))
  tab.press("space")
  wait(2s)
  tab.click("Baby book")
  expect totals(tab) == "9,001 wriggles and 1,000 cheers so far"
  expect tab.texts(css("#skills li:first-child b")) == ["3,000 times"]
}
