// Starting, napping, the pace and the sound.
import test_tabs { css, open_tab, wait }
import ../app {
  Screen, charm, choose, limbs, mood, open_at, points, saved_diary, start, totals, wake, young_ada,
}

with test_tabs

test "the baby wriggles by itself" {
  tab = start()
  before = limbs(tab)
  wait(2s)
  expect limbs(tab) != before
}

test "the baby sleeps until it's woken, and a space in its name doesn't wake it" {
  tab = open_tab("/")
  tab.type("Baby's name", " Mary Lou ")
  tab.press_in("Baby's name", "space")
  tab.click("Deep")
  wait(5s)
  expect mood(tab) == "asleep" and tab.count(css("#recent li")) == 0
  expect (tab.attribute(css("main"), "style") else "").contains("#8a5636")

  tab.press_in("Baby's name", "enter")
  expect tab.is_visible("Mary Lou's likeliest way there") and tab.is_focused("Cheer!")
}

test "a nap stops a movement halfway, and the press that ends it isn't a cheer" {
  tab = start()
  wait(2500ms)
  tab.click("Nap")
  halfway = limbs(tab)
  wait(1m)
  expect limbs(tab) == halfway and tab.count(css("#recent li")) == 1

  tab.press("space")
  wait(500ms)
  expect tab.count(css("#recent li")) == 2 and charm(tab) == "10"
}

test "the pace sets how often the baby moves" {
  (pace, movements) = each(("Drowsy", 3), ("Wriggly", 4), ("Wild", 7))
  tab = start()
  tab.click(pace)
  wait(6100ms)
  expect tab.count(css("#recent li")) == movements
}

test "a baby tries everything, and dozes off a hundred movements after the last cheer" {
  set_time_limit(120s)
  tab = start()
  tab.set_frame_rate(10)
  tab.click("Wild")
  wait(8700ms)
  tab.press("space")
  wait(75s)
  expect tab.is_visible("Cheer!")
  wait(10s)
  expect tab.is_visible("Wake up") and mood(tab) == "asleep"

  tab.click("Baby book")
  expect totals(tab) == "110 wriggles and 1 cheer so far"
  counts = tab.texts(css("tbody td:nth-child(2)"))
  expect counts.size == 7 and not counts.has("0")
}

test "a baby who's never cheered dozes off a hundred movements after each waking" {
  set_time_limit(120s)
  tab = open_at(young_ada)
  tab.set_frame_rate(10)
  for wriggles in [127, 227] {
    wake(tab)
    wait(3m)
    expect mood(tab) == "asleep" and totals(tab) == "{wriggles} wriggles and 9 cheers so far"
  }
}

test "waking starts the count toward dozing again, and choosing a trick doesn't" {
  set_time_limit(120s)
  tab = open_at(young_ada)
  tab.set_frame_rate(10)
  wake(tab)
  while saved_diary(tab).moves.size < 27 + 60 { wait(600ms) }

  expect totals(tab) == "87 wriggles and 9 cheers so far"
  wake(tab)
  wait(1m)
  choose(tab, "Just the toes")
  wait(3m)
  expect mood(tab) == "asleep" and totals(tab) == "187 wriggles and 9 cheers so far"
}

test "the game plays with its sound on, which can be turned off and stays off" {
  tab = open_tab("/")
  tab.click("Start with a kick")
  wait(2s)
  for _ in 0..5 { tab.press("space") }

  expect points(tab) == ["+220"]
  expect tab.attribute("Sound", "aria-pressed") == "true"
  tab.click("Sound")
  tab.reload()
  expect tab.attribute("Sound", "aria-pressed") == "false"
}

test "on a phone, the page fits and a tap is one cheer" {
  tab = open_at("/", screen: Screen { width: each(320, 390), height: 700 }, has_touch: true)
  expect not tab.overflows_horizontally(css("html"))

  tab.tap("Start with a kick")
  tab.tap("Nap")
  tab.tap("Wake up")
  expect charm(tab) == "10"
  wait(2s)
  tab.tap("Cheer!")
  expect points(tab) == ["+100"] and not tab.overflows_horizontally(css("html"))

  tab.tap("Baby book")
  expect not tab.overflows_horizontally(css("dialog"))
}

test "nothing breaks when someone presses things at random" {
  set_time_limit(120s)
  start().run_random_steps(60)
}
