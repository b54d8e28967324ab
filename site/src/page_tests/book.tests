// The baby book.
import test_tabs { css, wait }
import ../app { afternoon, limbs, resume, start, totals }

with test_tabs

test "every count in the baby book matches what happened" {
  tab = resume(afternoon, [2, 6, 13, 13])
  tab.click("Baby book")
  expect totals(tab) == "13 wriggles and 4 cheers so far"
  expect tab.texts(css("#skills li:nth-child(1) p"))
    == ["3 times", "First on wriggle 2", "Learned on wriggle 5"]
  expect tab.texts(css("#skills li:nth-child(2) p"))
    == ["1 time", "First on wriggle 9", "Not learned yet"]
  expect tab.texts(css("#skills li:nth-child(n + 3) p")) == ["Not yet", "Not yet", "Not yet"]
  expect tab.texts(css("#habits h4")) == ["The dramatic flop", "The thumb break"]
  expect tab.texts(css("#habits .facts")) == [
    "3 times in all. Picked up on wriggle 6, and still a favorite.",
    "1 time in all. Picked up on wriggle 13, and still a favorite.",
  ]
  expect tab.texts(css("tbody td")).join(" ")
    == "Arm out 0 0 Arm in 1 2 Legs up 4 0 Legs down 0 0 Bend 1 0 Stretch 4 1 Flop 3 1"
}

test "the growth chart has a tick for each skill shown and each cheer" {
  tab = resume(afternoon, [2, 6])
  tab.click("Baby book")
  expect tab.attribute(css("#growth-kick"), "viewBox") == "0 0 13 1"
  expect tab.attribute(css("#growth-kick path"), "d") == "M1.5 0.2V0.8M4.5 0.2V0.8M7.5 0.2V0.8"
  expect tab.attribute(css("#growth-flagpole path"), "d") == "M8.5 0.2V0.8"
  expect tab.attribute(css("#growth-cheers path"), "d") == "M2.0 0.2V0.8M6.0 0.2V0.8"
  expect tab.count(css(".growth rect")) == 1 and tab.attribute(css("#growth-kick rect"), "x") == "4"
}

test "a habit stays in the book after it's outgrown" {
  tab = resume("arm_in arm_out lift", [1, 3])
  tab.click("Baby book")
  expect tab.texts(css("#habits .facts"))
    == ["1 time in all. Picked up on wriggle 1, and since outgrown."]
}

test "the baby naps while the book is open, and space doesn't reach it" {
  tab = start()
  tab.click("Baby book")
  tab.press_in("Print", "space")
  wait(5s)
  expect totals(tab) == "0 wriggles and 0 cheers so far"
  expect tab.is_visible("Nothing yet. There's still time.")
  tab.press("escape")
  tab.press("space")
  expect tab.is_visible("Cheer!") and not tab.is_visible("The Book of Pip")
}

test "a skill's photo is of the time that it was learned" {
  tab = resume("arm_in lift straighten flop lift straighten flop lift straighten", [6, 6])
  tab.click("Baby book")
  expect tab.is_visible("Learned on wriggle 9")
  expect tab.attribute(css("#skills .learned .near .skin .arm"), "points") == limbs(tab)[0]
}
