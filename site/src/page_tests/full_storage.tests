// Play that can't be saved, and what becomes of it once another tab has saved.
import json { Json }
import test_tabs { BrowserTab, css, open_tab, wait }
import ../app { mood, resume }
import ../teaching/diary { Diary }

with test_tabs

const dropped =
  "Ada carried on in another tab, so the play that couldn't be saved here was dropped."

fn times_told(tab: BrowserTab) -> Int {
  tab.texts(css(".toast")).count(text => text.contains("was dropped"))
}

fn totals(tab: BrowserTab) -> Text {
  tab.press_in("Baby book", "enter")
  text = copy tab.texts(css("#totals"))[0]
  tab.press_in("Close", "enter")
  text
}

fn press(tab: BrowserTab, button: Str) { tab.press_in(button, "enter") }

// Ada is saved with 2 wriggles and 1 cheer, and has 4 and 2 in this tab. There's room again now.
fn tab_with_unsaved_play() -> BrowserTab {
  tab = resume("lift straighten", [2], name: "Ada")
  tab.set_storage_full(true)
  press(tab, "Wake up")
  wait(2700ms)
  press(tab, "Cheer!")
  press(tab, "Nap")
  expect totals(tab) == "4 wriggles and 2 cheers so far"
  tab.set_storage_full(false)
  tab
}

data Save { diary: Diary }
Save is Json

fn saved_diary(tab: BrowserTab) -> Diary {
  json.decode<Save>(tab.stored(:local, "baby") else panic("nothing is saved")).diary
}

// A second tab takes the saved baby on to 50 wriggles and 3 cheers, and naps.
fn carry_on_elsewhere() -> BrowserTab {
  tab = open_tab("/")
  tab.set_frame_rate(10)
  press(tab, "Wild")
  press(tab, "Wake up")
  while saved_diary(tab).moves.size < 50 { wait(800ms) }
  while saved_diary(tab).cheers.size < 3 { press(tab, "Cheer!") }

  press(tab, "Nap")
  tab
}

fn expect_both_to_keep_the_50(first: BrowserTab, second: BrowserTab) {
  for tab in [first, second] { expect totals(tab) == "50 wriggles and 3 cheers so far" }

  expect first.is_visible(dropped) and times_told(first) == 1 and times_told(second) == 0
  for tab in [first, second] {
    tab.reload()
    expect totals(tab) == "50 wriggles and 3 cheers so far" and times_told(tab) == 0
  }
}

test "waking a tab that couldn't save doesn't wipe out what another has played since" {
  set_time_limit(120s)
  first = tab_with_unsaved_play()
  second = carry_on_elsewhere()
  expect mood(first) == "asleep"

  press(first, "Wake up")
  press(first, "Nap")
  expect_both_to_keep_the_50(first, second)
}

test "with no other tab, the next save that fits holds all the play that couldn't be saved" {
  tab = tab_with_unsaved_play()
  press(tab, "Wake up")
  press(tab, "Nap")
  expect times_told(tab) == 0
  tab.reload()
  expect totals(tab) == "4 wriggles and 2 cheers so far" and times_told(tab) == 0
}
