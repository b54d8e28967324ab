// Erasing the baby for a new one. replacing.tests has erasing it for a link's.
import test_tabs { css, open_tab, wait }
import ../app { afternoon, resume, totals, young_ada }

with test_tabs

test "a new baby replaces the old one only after a yes" {
  tab = resume(afternoon, [2])
  tab.click("Baby book")
  tab.click("New baby")
  tab.click("Cancel")
  expect tab.is_visible("13 wriggles and 1 cheer so far")

  tab.click("New baby")
  tab.click("Start again")
  expect tab.is_visible("Start with a kick") and not tab.is_visible("The Book of Pip")
  tab.reload()
  expect tab.is_visible("Start with a kick") and tab.count(css("#recent li")) == 0
}

test "a new baby has no name, but keeps the skin, the pace and the sound" {
  tab = open_tab(young_ada)
  for button in ["Drowsy", "Sound", "Baby book", "New baby", "Start again"] { tab.click(button) }

  expect tab.value("Baby's name") == "" and tab.is_checked("Deep")
  expect tab.attribute("Drowsy", "aria-pressed") == "true"
  expect tab.attribute("Sound", "aria-pressed") == "false"
}

test "a yes to erasing one baby doesn't erase another, who was born in another tab meanwhile" {
  asking = resume(afternoon, [2], name: "Ada")
  other = open_tab("/")
  for tab in [asking, other] {
    tab.click("Baby book")
    tab.click("New baby")
  }

  other.click("Start again")
  other.type("Baby's name", "Bo")
  other.click("Start with a kick")
  wait(3s)

  expect asking.is_visible("Ada's skills and baby book will be gone for good.")
  asking.click("Start again")
  expect asking.is_visible("Nothing was erased. The baby has changed in another tab.")
  other.reload()
  expect other.is_visible("Bo's likeliest way there") and other.count(css("#recent li")) == 2
}

type Meanwhile = reload | set_pace | wake | move | cheer

test "whatever another tab does meanwhile, a yes erases the baby just if it's as it was" {
  asking = resume(afternoon, [2])
  asking.press_in("Baby book", "enter")
  asking.press_in("New baby", "enter")

  other = open_tab("/")
  meanwhile = each(Meanwhile.all)
  if meanwhile is :wake | :move | :cheer { other.press("space") }
  match meanwhile {
    :reload => other.reload()
    :set_pace => other.click("Wild")
    :wake => wait(500ms)
    :move => wait(2s)
    :cheer => {
      wait(500ms)
      other.press("space")
    }
  }

  asking.press_in("Start again", "enter")
  other.reload()
  left = match meanwhile {
    :move => "14 wriggles and 1 cheer so far"
    :cheer => "13 wriggles and 2 cheers so far"
    else => "0 wriggles and 0 cheers so far"
  }

  expect totals(other) == left
}

test "a new baby doesn't finish the old one's movement" {
  tab = resume("lift straighten", [])
  tab.press("space")
  wait(1300ms)
  tab.click("Baby book")
  tab.click("New baby")
  tab.click("Start again")
  tab.click("Start with a kick")
  wait(1s)
  expect tab.count(css("#recent li")) == 0
  wait(1s)
  expect tab.count(css("#recent li")) == 1
}
