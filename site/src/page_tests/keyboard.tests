// Using the page with only a keyboard, where the space bar is also the big button.
import test_tabs { BrowserTab, css, open_tab, wait }
import ../app { big_button, charm, chosen, mood, resume, resume_game, resume_graduate, start, wake }
import ../teaching/histories { ada }

with test_tabs

test "space on a notice's button dismisses it, and isn't a cheer" {
  tab = resume("lift flop", [])
  wake(tab)
  tab.press("space")
  expect tab.is_visible("New habit: The dramatic flop")

  tab.press_in("Dismiss", "space")
  expect charm(tab) == "7" and not tab.is_visible("New habit: The dramatic flop")
}

test "space still cheers after one of several notices is clicked away" {
  tab = resume("lift straighten lift bend straighten lower bend", [])
  tab.set_reduced_motion(true)
  wake(tab)
  for _ in 0..2 { tab.press("space") }

  tab.click(css(".toast:first-child button"))
  tab.press("space")
  expect charm(tab) == "1" and tab.count(css(".toast")) == 2
}

test "space cheers after a click on the toolbar, but not for someone who has tabbed there" {
  tab = start()
  wait(500ms)
  tab.click("Wild")
  tab.press("space")
  expect charm(tab) == "7"
  tab.press_in("Nap", "space")
  expect charm(tab) == "7" and mood(tab) == "asleep"
}

test "after a click on a trick, the space bar cheers" {
  set_time_limit(120s)
  tab = resume_game(ada())
  wake(tab)
  tab.click("Thinker")
  tab.press("space")
  expect charm(tab) == "3" and chosen(tab) == ["Thinker"] and tab.is_focused("Cheer!")
}

test "space wakes a baby who was put down for a nap by the keyboard" {
  tab = resume("lift", [])
  tab.press("space")
  tab.press_in("Nap", "enter")
  expect tab.is_visible("Wake up") and tab.is_visible("Or press the space bar.")

  tab.press("space")
  expect tab.is_visible("Cheer!") and charm(tab) == "10"
}

type Scene = newborn | new_habit | graduate

fn open_on(scene: Scene) -> BrowserTab {
  tab = match scene {
    :newborn => resume("", [])
    :new_habit => resume("lift flop", [])
    :graduate => resume_graduate()
  }

  tab.focus(big_button)
  if scene != :newborn {
    wake(tab)
    tab.press("space")
  }

  tab
}

// Controls are found by counting tab stops from the big button, so new ones are tried too.
// Returns false if there's no button at that stop.
fn tab_to_button(tab: BrowserTab, stop: Int) -> Bool {
  for _ in 0..stop.abs() {
    tab.press(if stop < 0 { "shift+tab" } else { "tab" })
  }

  tab.count(css("button:focus")) == 1
}

test "on every button, space does just what enter does" {
  set_time_limit(120s)
  (scene, stop) = (each(Scene.all), each(-8..=10))
  var outcomes = List<(Text, Text?, Text?)>()
  for key in ["space", "enter"] {
    tab = open_on(scene)
    if not tab_to_button(tab, stop) { return }
    tab.press(key)
    outcomes.push((tab.screen(), tab.stored(:local, "baby"), tab.stored(:local, "settings")))
    tab.close()
  }

  expect outcomes[0] == outcomes[1]
}

test "the focus is never left nowhere, whether a button is pressed or another tab takes over" {
  set_time_limit(120s)
  (scene, stop, is_pressed) = (each(Scene.all), each(-8..=10), each(false, true))
  tab = open_on(scene)
  if not tab_to_button(tab, stop) { return }
  if is_pressed { tab.press("enter") } else { open_tab("/").press("space") }
  expect tab.count(css(":focus:not(:disabled)")) == 1
}
