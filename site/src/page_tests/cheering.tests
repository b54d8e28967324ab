// The cheer button, and what it credits.
import test_tabs { css, wait }
import ../app { charm, cheer, limbs, mood, open_at, points, resume, start, wake, young_ada }

with test_tabs

test "a cheer credits the movement that has landed, and not the one that's on its way" {
  tab = start()

  // The second movement starts at 2.4 seconds, and lands at 2.55.
  wait(2500ms)
  tab.click("Cheer!")
  expect points(tab) == ["+100"]
  wait(500ms)
  expect tab.count(css("#recent li")) == 2
  expect tab.texts(css("#recent li:first-child .points")) == ["+100"] and points(tab) == ["+100"]
}

test "a press counts when it starts, and only once however long it's held" {
  tab = start()
  wait(500ms)
  tab.point_at("Cheer!", 60.0, 25.0)
  tab.pointer_down()
  expect charm(tab) == "7"
  tab.pointer_up()
  expect charm(tab) == "7"

  tab.key_down("space")
  tab.key_repeat("space")
  tab.key_up("space")
  expect charm(tab) == "4"

  tab.press_in("Cheer!", "enter")
  expect charm(tab) == "1"
}

test "the baby loves the first cheer, and is unimpressed by the fifth" {
  tab = start()
  wait(2s)
  var moods = List<Text?>(), hearts = List<Int>()
  for _ in 0..5 {
    tab.click("Cheer!")
    moods.push(mood(tab))
    hearts.push(tab.count(css(".charm .full")))
  }

  expect moods == ["delighted", "delighted", "pleased", "unimpressed", "unimpressed"]
  expect hearts == [7, 4, 1, 0, 0]
  expect points(tab) == ["+220"]
}

test "each cheer has its own words in the bubble, which goes about a second after the latest" {
  (tab, bubble) = (open_at(young_ada), css(".bubble"))
  wake(tab)
  wait(100ms)
  cheer(tab)
  expect tab.texts(bubble) == ["Wow!"]
  cheer(tab)
  expect tab.texts(bubble) == ["Look at you!"]
  wait(900ms)
  expect tab.texts(bubble) == ["Look at you!"]
  wait(400ms)
  expect tab.count(bubble) == 0
}

test "a late cheer is called late, and the flop gets the most" {
  tab = resume("lift straighten flop", [])
  wake(tab)
  tab.press("space")
  expect tab.texts(css("#verdict")) == ["A beat late. “Flop” got more than the kick."]
  expect points(tab) == ["+40", "+70", "+100"]
}

test "a cheer for a kick that hasn't landed is too soon" {
  // This baby is all but sure to kick next.
  tab = resume("lift straighten flop lift", [2, 2])
  tab.press("space")
  wait(1300ms)
  tab.press("space")
  expect tab.texts(css("#verdict")) == ["Too soon! The kick hadn't landed yet."]
}

test "the strip's newest picture is the pose that the baby is in" {
  tab = resume("arm_out lift straighten", [])
  expect tab.attribute(css("#recent li:last-child .near .skin .shin"), "points") == limbs(tab)[1]
}
