// The moment at which a movement counts, and what can be seen of it by then.
import test_tabs { BrowserTab, css, wait }
import ../app { limbs, points, resume }

with test_tabs

const frame = 10ms

// Wakes a baby who's all but sure to kick next, and to pass the lesson by it.
fn about_to_kick(pace: Str = "Wriggly") -> BrowserTab {
  tab = resume("lift straighten flop lift", [2, 2])
  tab.set_frame_rate(100)
  tab.press_in(pace, "enter")
  tab.press_in("Wake up", "enter")
  tab
}

// Waits for the first frame in which a limb has moved, which is one frame into its movement.
fn wait_for_a_start(tab: BrowserTab) -> Duration {
  still = limbs(tab)
  var waited = 0s
  while limbs(tab) == still {
    wait(frame)
    waited += frame
  }

  waited
}

fn cheer_into_the_kick(time: Duration) -> BrowserTab {
  tab = about_to_kick()
  _ = wait_for_a_start(tab)
  wait(time - frame)
  tab.press("space")
  tab
}

test "a cheer for a leg that has just shot out is right on time" {
  tab = cheer_into_the_kick(each(200ms, 150ms, 250ms))
  expect tab.texts(css("#verdict")) == ["Right on time! That kick got the most."]
  expect points(tab) == ["+119", "+170", "+32", "+56", "+80"]

  tab.press_in("Baby book", "enter")
  expect tab.is_visible("Learned on wriggle 5")
}

test "a cheer for a leg that's still on its way is too soon, and the kick gets nothing" {
  tab = cheer_into_the_kick(each(80ms, 140ms))
  expect tab.texts(css("#verdict")) == ["Too soon! The kick hadn't landed yet."]
  expect points(tab) == ["+119", "+194", "+42", "+60"] and tab.count(css("#recent li")) == 4

  wait(100ms)
  expect tab.texts(css("#recent li:last-child")) == ["Kick"] and tab.count(css("#recent li")) == 5
  expect points(tab) == ["+119", "+194", "+42", "+60"]
}

// A kick lowers the knee, and so this grows as the leg straightens.
fn knee_x(tab: BrowserTab) -> F64 {
  (limbs(tab)[1] else "").cut(',').0.to_float() else panic("a shin starts at a point")
}

test "at each pace, a kick counts on its frame at 0.15 seconds, and the leg doesn't jump" {
  set_time_limit(120s)
  (pace, beat) = each(("Drowsy", 1800ms), ("Wriggly", 1200ms), ("Wild", 800ms))
  tab = about_to_kick(pace: pace)
  var knees = [knee_x(tab)].list()
  expect wait_for_a_start(tab) == beat + frame

  for frames in 1..=50 {
    has_counted = frame * frames >= 150ms
    expect tab.texts(css("#latest")) == [if has_counted { "★ Kick! ★" } else { "Legs up" }]
    expect tab.count(css("#recent li")) == if has_counted { 5 } else { 4 }
    expect tab.is_visible("Pip learned the kick!") == has_counted
    knees.push(knee_x(tab))
    wait(frame)
  }

  // The knee isn't there before 0.13 seconds, and from then on it only creeps.
  expect knees[..13].all(x => x < knees[50])
  expect every at in 14..=50 { (knees[at] - knees[at - 1]).abs() < 0.7 }

  // The pose that passed the lesson is held for two seconds more, and the next beat is a plain one.
  expect 510ms + wait_for_a_start(tab) == beat + 2s + frame
  wait(500ms)
  expect 500ms + wait_for_a_start(tab) == beat
}
