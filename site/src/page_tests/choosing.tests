// What a choice of trick leaves alone, and how other tabs hear of it.
import clock { FakeRandom }
import random
import test_tabs { css, open_tab, wait }
import ../app { charm, cheer, choose, chosen, mood, points, resume_game, saved_diary }
import ../teaching/diary { Diary }
import ../teaching/histories { ada, ada_with, rounds }

with test_tabs, Random = FakeRandom()

const choices: List<Text> = [
  "Sleepwalker", "Water-skier", "Goalpost", "Thinker", "Pretzel", "Just the toes",
]

// Cheers every third of 60 wriggles, and returns what the page showed after each. A limb is on its
// way for two frames in every ten, so a good many of the switches come then.
fn sixty_wriggles(luck: u64, is_switching: Bool) -> (Diary, List<(List<Text>, Text?)>) {
  Random.seed = luck
  tab = resume_game(ada())
  tab.set_frame_rate(10)
  for button in ["Wild", "Wake up"] { tab.press_in(button, "enter") }

  var whim = random.new(1), shown = List<(List<Text>, Text?)>()
  for wriggle in 28..=87 {
    while saved_diary(tab).moves.size < wriggle {
      if is_switching and whim.below(4) == 0 { choose(tab, choices[whim.below(6)]) }
      wait(100ms)
    }

    if wriggle % 3 == 0 { cheer(tab) }
    shown.push((points(tab), charm(tab)))
  }

  diary = saved_diary(tab)
  tab.close()
  (diary, shown)
}

test "with the same luck and cheers, the baby does the same however often the trick is switched" {
  set_time_limit(300s)
  luck = u64(each(1, 2))
  (calm, calm_page) = sixty_wriggles(luck, false)
  (busy, busy_page) = sixty_wriggles(luck, true)
  expect busy.choices.size > 60 and Diary { ..busy, choices: [] } == calm
  expect busy_page == calm_page
}

test "a second tab shows each choice as it's made, and a new baby has no tricks" {
  first = resume_game(ada_with(:sleepwalker, then: rounds(3)))
  second = open_tab("/")
  first.press_in("Wake up", "enter")
  for trick in choices.reversed() {
    choose(first, trick)
    expect chosen(second) == [trick] and mood(second) == "asleep" and first.is_visible("Cheer!")
  }

  // A choice is play, so a tab that hears of one stays out of the way.
  choose(second, "Thinker")
  expect chosen(first) == ["Thinker"] and mood(first) == "asleep" and mood(second) == "asleep"

  for button in ["Baby book", "New baby", "Start again", "Start with a kick"] {
    first.press_in(button, "enter")
  }

  expect first.count(css("#choices")) == 0 and second.count(css("#choices")) == 0
  expect saved_diary(first) == Diary {}
}

test "a choice that couldn't be saved is kept, and goes in the next save that fits" {
  tab = resume_game(ada())
  tab.set_storage_full(true)
  choose(tab, "Goalpost")
  expect chosen(tab) == ["Goalpost"] and tab.has_text(css("body"), "couldn't be saved")

  tab.set_storage_full(false)
  tab.press_in("Wake up", "enter")
  tab.reload()
  expect chosen(tab) == ["Goalpost"]
}
