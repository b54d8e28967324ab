// Play that can't be saved, and what becomes of it once another tab has saved.
import random
import test_tabs { BrowserTab, css, open_tab, wait }
import ../app { cheer, choose, mood, resume, resume_game, saved_diary, totals, wake }
import ../teaching/histories { ada }

with test_tabs

const dropped =
  "Ada carried on in another tab, so the play that couldn't be saved here was dropped."

fn times_told(tab: BrowserTab) -> Int {
  tab.texts(css(".toast")).count(text => text.contains("was dropped"))
}

fn press(tab: BrowserTab, button: Str) { tab.press_in(button, "enter") }

// Ada is saved with 2 wriggles and 1 cheer, and has 4 and 2 in this tab. There's room again now.
fn tab_with_unsaved_play() -> BrowserTab {
  tab = resume("lift straighten", [2], name: "Ada")
  tab.set_storage_full(true)
  press(tab, "Wake up")
  wait(2700ms)
  cheer(tab)
  press(tab, "Nap")
  expect totals(tab) == "4 wriggles and 2 cheers so far"
  tab.set_storage_full(false)
  tab
}

// A second tab takes the saved baby on to 50 wriggles and 3 cheers, and naps.
fn carry_on_elsewhere() -> BrowserTab {
  tab = open_tab("/")
  tab.set_frame_rate(10)
  press(tab, "Wild")
  press(tab, "Wake up")
  while saved_diary(tab).moves.size < 50 { wait(800ms) }
  while saved_diary(tab).cheers.size < 3 { cheer(tab) }

  press(tab, "Nap")
  tab
}

fn expect_both_to_keep_the_50(first: BrowserTab, second: BrowserTab) {
  for tab in [first, second] { expect totals(tab) == "50 wriggles and 3 cheers so far" }

  expect first.is_visible(dropped) and times_told(first) == 1 and times_told(second) == 0
  for tab in [first, second] {
    tab.reload()
    expect totals(tab) == "50 wriggles and 3 cheers so far" and times_told(tab) == 0
  }
}

test "waking a tab that couldn't save doesn't wipe out what another has played since" {
  set_time_limit(120s)
  first = tab_with_unsaved_play()
  second = carry_on_elsewhere()
  expect mood(first) == "asleep"

  press(first, "Wake up")
  press(first, "Nap")
  expect_both_to_keep_the_50(first, second)
}

test "with no other tab, the next save that fits holds all the play that couldn't be saved" {
  tab = tab_with_unsaved_play()
  press(tab, "Wake up")
  press(tab, "Nap")
  expect times_told(tab) == 0
  tab.reload()
  expect totals(tab) == "4 wriggles and 2 cheers so far" and times_told(tab) == 0
}

// These are all the things that make a tab save. Only a newborn can be named, or given a skin tone,
// and only a graduate can be given a trick.
type Deed = start | rename | choose_skin | wake | move | cheer | choose_trick | new_baby

fn ready_for(deed: Deed, is_storage_full: Bool) -> BrowserTab {
  is_newborn = deed is :start | :rename | :choose_skin
  tab = if deed == :choose_trick {
    resume_game(ada())
  } else {
    resume(if is_newborn { "" } else { "lift" }, [])
  }

  tab.set_storage_full(is_storage_full)
  if is_newborn {
    tab.type("Baby's name", "A")
  } else {
    wake(tab)
    cheer(tab)
  }

  if deed == :wake { press(tab, "Nap") }
  if deed == :new_baby {
    for button in ["Baby book", "New baby"] { press(tab, button) }
  }

  tab.set_storage_full(false)
  tab
}

fn carry_out(tab: BrowserTab, deed: Deed) {
  match deed {
    :start => press(tab, "Start with a kick")
    :rename => tab.press_in("Baby's name", "b")
    :choose_skin => tab.click("Deep")
    :wake => press(tab, "Wake up")
    :move => wait(2s)
    :cheer => cheer(tab)
    :choose_trick => choose(tab, "Pretzel")
    :new_baby => press(tab, "Start again")
  }
}

const longer_childhood =
  `{"profile":{"typed_name":"Ada"},"diary":{"moves":["arm_in","lift","flop"],"cheers":[1,3]}}`

// A tab that's frozen doesn't hear of other tabs' saves.
test "whatever a tab does, it takes up a save that it missed, and says so if that drops anything" {
  (deed, has_failed) = (each(Deed.all), each(false, true))
  tab = ready_for(deed, has_failed)
  tab.store(:local, "baby", longer_childhood, is_heard: false)
  carry_out(tab, deed)

  expect tab.stored(:local, "baby") == longer_childhood and mood(tab) == "asleep"
  expect totals(tab) == "3 wriggles and 2 cheers so far"
  has_lost_something = has_failed or deed is :rename | :choose_skin | :move | :cheer | :choose_trick
  expect times_told(tab) == if has_lost_something { 1 } else { 0 }
  expect tab.is_visible(dropped) == has_lost_something
  expect tab.is_visible("Nothing was erased. The baby has changed in another tab.")
    == (deed == :new_baby)
}

test "a tab that couldn't save takes up another's as soon as it hears, and says so until it's read" {
  deed = each(Deed.all)
  tab = ready_for(deed, true)
  tab.store(:local, "baby", longer_childhood)
  wait(10m)
  expect mood(tab) == "asleep" and tab.count(css("#recent li")) == 3
  expect tab.is_visible(dropped) and times_told(tab) == 1

  if deed == :new_baby { carry_out(tab, deed) }
  expect tab.stored(:local, "baby") == longer_childhood
}

test "clearing the storage, or damaging it, isn't another tab's save" {
  tab = tab_with_unsaved_play()
  tab.store(:local, "baby", each<Text?>(none, `{"diary":`))
  press(tab, "Wake up")
  expect times_told(tab) == 0
  tab.reload()
  expect totals(tab) == "4 wriggles and 2 cheers so far"
}

test "of two tabs that play on while neither can save, the first to save wins" {
  tabs = [resume("lift straighten", [2], name: "Ada"), open_tab("/")]
  tabs[0].set_storage_full(true)
  for tab in tabs {
    press(tab, "Wake up")
    wait(500ms)
  }

  wait(3s)
  expect tabs.all(tab => tab.is_visible("Cheer!"))
  tabs[0].set_storage_full(false)
  winner = each(0, 1)
  cheer(tabs[winner])
  wait(3s)

  expect tabs[winner].is_visible("Cheer!") and times_told(tabs[winner]) == 0
  expect tabs[1 - winner].is_visible("Wake up") and times_told(tabs[1 - winner]) == 1
  expect tabs[0].texts(css("#recent li")) == tabs[1].texts(css("#recent li"))
}

// A plain model of the rule, in which a baby is just its totals.
test "however storage fills and empties, saved play is never lost, and other play never quietly" {
  set_time_limit(300s)
  tabs = [resume("lift straighten", [2], name: "Ada"), open_tab("/")]
  for tab in tabs { tab.set_frame_rate(10) }

  var dice = random.new(each(0..3)), saved = totals(tabs[0]), drops = 0
  var unsaved: List<Text?> = [none, none]
  for _ in 0..30 {
    (player, is_full) = (dice.below(2), dice.below(2) == 0)
    (tab, other) = (tabs[player], tabs[1 - player])
    tab.set_storage_full(is_full)
    wake(tab)
    wait(100ms * dice.below(20))
    cheer(tab)
    now = totals(tab)

    is_dropping = not is_full and unsaved[1 - player] is not none
    expect times_told(tab) == 0 and times_told(other) == if is_dropping { 1 } else { 0 }
    if is_dropping {
      drops += 1
      press(other, "OK")
    }

    if is_full {
      unsaved[player] = now
    } else {
      saved = now
      unsaved = [none, none]
    }

    expect totals(other) == (unsaved[1 - player] else saved)
    if dice.below(6) == 0 {
      tab.reload()
      unsaved[player] = none
      expect totals(tab) == saved
    }
  }

  expect drops > 1
}
