// The baby book.
import test_tabs { css, open_tab, wait }
import ../app { limbs, resume, start, totals, young_ada }

with test_tabs

// Two good kicks, a flop that's cheered by mistake, a lucky flagpole and a cheered thumb.
const afternoon =
  "lift straighten flop lift straighten flop lift straighten lift flop straighten bend arm_in"

test "every count in the baby book matches what happened" {
  tab = resume(afternoon, [2, 6, 13, 13])
  tab.click("Baby book")
  expect totals(tab) == "13 wriggles and 4 cheers so far"
  expect tab.texts(css("#skills li:nth-child(1) p"))
    == ["3 times", "First on wriggle 2", "Learned on wriggle 5"]
  expect tab.texts(css("#skills li:nth-child(2) p"))
    == ["1 time", "First on wriggle 9", "Not learned yet"]
  expect tab.texts(css("#skills li:nth-child(n + 3) p")) == ["Not yet", "Not yet", "Not yet"]
  expect tab.texts(css("#habits h4")) == ["The dramatic flop", "The thumb break"]
  expect tab.texts(css("#habits .facts")) == [
    "3 times in all. Picked up on wriggle 6, and still a favorite.",
    "1 time in all. Picked up on wriggle 13, and still a favorite.",
  ]
  expect tab.texts(css("tbody td")).join(" ")
    == "Arm out 0 0 Arm in 1 2 Legs up 4 0 Legs down 0 0 Bend 1 0 Stretch 4 1 Flop 3 1"
}

test "the growth chart has a tick for each skill shown and each cheer" {
  tab = resume(afternoon, [2, 6])
  tab.click("Baby book")
  expect tab.attribute(css("#growth-kick"), "viewBox") == "0 0 13 1"
  expect tab.attribute(css("#growth-kick path"), "d") == "M1.5 0.2V0.8M4.5 0.2V0.8M7.5 0.2V0.8"
  expect tab.attribute(css("#growth-flagpole path"), "d") == "M8.5 0.2V0.8"
  expect tab.attribute(css("#growth-cheers path"), "d") == "M2.0 0.2V0.8M6.0 0.2V0.8"
  expect tab.count(css(".growth rect")) == 1 and tab.attribute(css("#growth-kick rect"), "x") == "4"
}

test "a habit stays in the book after it's outgrown" {
  tab = resume("arm_in arm_out lift", [1, 3])
  tab.click("Baby book")
  expect tab.texts(css("#habits .facts"))
    == ["1 time in all. Picked up on wriggle 1, and since outgrown."]
}

test "the baby naps while the book is open, and space doesn't reach it" {
  tab = start()
  tab.click("Baby book")
  tab.press_in("Print", "space")
  wait(5s)
  expect totals(tab) == "0 wriggles and 0 cheers so far"
  expect tab.is_visible("Nothing yet. There's still time.")
  tab.press("escape")
  tab.press("space")
  expect tab.is_visible("Cheer!") and not tab.is_visible("The Book of Pip")
}

test "a new baby replaces the old one only after a yes" {
  tab = resume(afternoon, [2])
  tab.click("Baby book")
  tab.click("New baby")
  tab.click("Cancel")
  expect tab.is_visible("13 wriggles and 1 cheer so far")

  tab.click("New baby")
  tab.click("Start again")
  expect tab.is_visible("Start with a kick") and not tab.is_visible("The Book of Pip")
  tab.reload()
  expect tab.is_visible("Start with a kick") and tab.count(css("#recent li")) == 0
}

test "a new baby has no name, but keeps the skin, the pace and the sound" {
  tab = open_tab(young_ada)
  for button in ["Drowsy", "Sound", "Baby book", "New baby", "Start again"] { tab.click(button) }

  expect tab.value("Baby's name") == "" and tab.is_checked("Deep")
  expect tab.attribute("Drowsy", "aria-pressed") == "true"
  expect tab.attribute("Sound", "aria-pressed") == "false"
}

test "a yes to erasing one baby doesn't erase another, who was born in another tab meanwhile" {
  asking = resume(afternoon, [2], name: "Ada")
  other = open_tab("/")
  for tab in [asking, other] {
    tab.click("Baby book")
    tab.click("New baby")
  }

  other.click("Start again")
  other.type("Baby's name", "Bo")
  other.click("Start with a kick")
  wait(3s)

  expect asking.is_visible("Ada's skills and baby book will be gone for good.")
  asking.click("Start again")
  expect asking.is_visible("Nothing was erased. The baby has changed in another tab.")
  other.reload()
  expect other.is_visible("Bo's likeliest way there") and other.count(css("#recent li")) == 2
}

type Meanwhile = reload | set_pace | wake | move | cheer

test "whatever another tab does meanwhile, a yes erases the baby just if it's as it was" {
  asking = resume(afternoon, [2])
  asking.press_in("Baby book", "enter")
  asking.press_in("New baby", "enter")

  other = open_tab("/")
  meanwhile = each(Meanwhile.all)
  if meanwhile is :wake | :move | :cheer { other.press("space") }
  match meanwhile {
    :reload => other.reload()
    :set_pace => other.click("Wild")
    :wake => wait(500ms)
    :move => wait(2s)
    :cheer => {
      wait(500ms)
      other.press("space")
    }
  }

  asking.press_in("Start again", "enter")
  other.reload()
  left = match meanwhile {
    :move => "14 wriggles and 1 cheer so far"
    :cheer => "13 wriggles and 2 cheers so far"
    else => "0 wriggles and 0 cheers so far"
  }

  expect totals(other) == left
}

test "a new baby doesn't finish the old one's movement" {
  tab = resume("lift straighten", [])
  tab.press("space")
  wait(1300ms)
  tab.click("Baby book")
  tab.click("New baby")
  tab.click("Start again")
  tab.click("Start with a kick")
  wait(1s)
  expect tab.count(css("#recent li")) == 0
  wait(1s)
  expect tab.count(css("#recent li")) == 1
}

test "a skill's photo is of the time that it was learned" {
  tab = resume("arm_in lift straighten flop lift straighten flop lift straighten", [6, 6])
  tab.click("Baby book")
  expect tab.is_visible("Learned on wriggle 9")
  expect tab.attribute(css("#skills .learned .near .skin .arm"), "points") == limbs(tab)[0]
}
