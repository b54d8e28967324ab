// The verdict on a cheer, and whether it agrees with the advice that the page was giving.
import random
import test_tabs { BrowserTab, css, wait }
import ../app { cheer, resume, resume_game, wake }
import ../baby/body { Move }
import ../teaching/entries { Entry }
import ../teaching/histories { played }

with test_tabs

const detour = "“Arm in” got the most. It's a detour, but it's on Pip's way there."

test "a cheer for a detour that the page shows isn't a mistake, whether or not it's steady" {
  tab = wake(resume("arm_in lift straighten flop arm_in", [3]))
  expect tab.texts(css("#latest")) == ["☆ Step 1: Arm in"]
  expect cheer(tab) == detour and tab.texts(css("#knack")) == ["73%"]

  expect tab.texts(css("#way .now .chance")) == ["90%"]
  expect cheer(tab) == detour and tab.texts(css("#knack")) == ["81%"]
}

test "a cheer for a detour isn't late, even straight after a kick" {
  tab = wake(resume("lift straighten arm_in flop lift straighten arm_in", [2, 3, 6]))
  expect tab.texts(css("#latest")) == ["☆ Step 3: Arm in"]
  expect cheer(tab) == detour
}

test "a movement that only this cheer puts on the way is still a mistake" {
  tab = wake(resume("arm_in", []))
  expect tab.texts(css("#way .name")) == ["Legs up", "Kick"]
  expect cheer(tab) == "Oops. “Arm in” got the most, and it leads away from the toes."
  expect tab.texts(css("#way .name")).first() == "Arm in"
}

test "a step that leads toward the toes isn't called a detour" {
  expect cheer(wake(resume("lift", []))) == "“Legs up” got the most. It's a step toward the toes."
}

fn is_scolding(verdict: Str) -> Bool {
  verdict.starts_with("Oops") or verdict.starts_with("A beat late")
}

// Cheers, and checks the verdict against the way that the page was showing just before.
fn checked_cheer(tab: BrowserTab) -> Text {
  is_on_the_way = tab.count(css("#way .now")) > 0
  verdict = cheer(tab)
  if is_scolding(verdict) { expect not is_on_the_way }
  if verdict.contains("detour") { expect is_on_the_way }
  verdict
}

// A cheer can put its movement on the way, so the later presses often meet a different way.
test "every verdict agrees with the way that was showing before the press" (history: List<Entry>) {
  set_time_limit(120s)
  tab = resume_game(played(history))
  wake(tab)
  for _ in 0..3 { _ = checked_cheer(tab) }
}

// Between these cheers, likings wear off and lessons are passed, and both can change the way.
test "every verdict agrees with the way that was showing, even if the baby moves between cheers" {
  set_time_limit(300s)
  tab = wake(resume("arm_in lift straighten flop", [3]))
  tab.set_frame_rate(10)
  tab.click("Wild")
  var dice = random.new(each(0..3)), verdicts = List<Text>(), changes_of_way = 0
  for _ in 0..40 {
    way = tab.texts(css("#way .name"))
    wait(100ms * (8 + dice.below(24)))
    if tab.texts(css("#way .name")) != way { changes_of_way += 1 }
    verdicts.push(checked_cheer(tab))
  }

  expect changes_of_way > 0
  expect verdicts.any(is_scolding) and verdicts.any(verdict => verdict.contains("detour"))
}
