// Waking the baby, which teaches it nothing.
import random
import test_tabs { BrowserTab, css, open_tab, wait }
import ../app { Hand, big_button, charm, open_at, press_by, saved_diary, totals, young_ada }

with test_tabs

fn has_a_verdict(tab: BrowserTab) -> Bool { not tab.is_visible("Or press the space bar.") }

type Slip = double_click | two_taps | two_spaces | held_enter

test "a slip of the hand on Wake up wakes her, and does no more" {
  set_time_limit(120s)
  tab = open_at(young_ada)
  match each(Slip.all) {
    :double_click => tab.double_click("Wake up")
    :two_taps => for _ in 0..2 { tab.tap(big_button) }
    :two_spaces => for _ in 0..2 {
      tab.press("space")
      wait(100ms)
    }
    :held_enter => {
      tab.key_down("enter")
      wait(600ms)
      tab.key_repeat("enter")
      tab.key_up("enter")
    }
  }

  expect tab.is_visible("Cheer!") and charm(tab) == "6" and not has_a_verdict(tab)
  expect tab.texts(css(".toast")).all(text => not text.contains("New habit"))
  tab.press_in("Baby book", "enter")
  expect totals(tab) == "27 wriggles and 9 cheers so far" and tab.count(css("#habits li")) == 0
}

type Rest = nap | book | doze

test "a double click cheers nobody after a nap, the book or dozing off" {
  set_time_limit(300s)
  tab = open_at(young_ada)
  tab.set_frame_rate(10)
  tab.press("space")
  wait(2s)
  match each(Rest.all) {
    :nap => tab.click("Nap")
    :book => for button in ["Baby book", "Close"] { tab.click(button) }
    :doze => wait(125s)
  }

  tab.double_click("Wake up")
  expect tab.is_visible("Cheer!") and not has_a_verdict(tab)
  expect totals(tab).ends_with(" and 9 cheers so far")
}

test "a press in the first half second doesn't start it again, and the next one cheers" {
  tab = open_at(young_ada)
  tab.press("space")
  wait(400ms)
  tab.press("space")
  expect charm(tab) == "6" and not has_a_verdict(tab)

  wait(200ms)
  tab.press("space")
  expect tab.texts(css("#verdict")) == ["A beat late. “Flop” got more than the toe grab."]
  expect charm(tab) == "3" and tab.is_visible("New habit: The dramatic flop")
  tab.press_in("Baby book", "enter")
  expect totals(tab) == "27 wriggles and 10 cheers so far"
  expect tab.texts(css("#habits h4")) == ["The dramatic flop"]
}

test "later in play, two quick presses are two cheers" {
  tab = open_at(young_ada)
  tab.press("space")
  wait(2s)
  for _ in 0..2 {
    tab.press("space")
    wait(100ms)
  }

  expect totals(tab) == "28 wriggles and 11 cheers so far"
}

type Sleep = nap | book | reload | other_tab | new_baby

// A plain model of the rule, which knows only how long the baby has been awake.
test "however a baby is woken, no press cheers for half a second, and each one after that does" {
  set_time_limit(300s)
  (tab, sleep) = (open_at(young_ada), each(Sleep.all))
  var dice = random.new(u64(Int(sleep))), tried = Set<Bool>()
  for _ in 0..4 {
    match sleep {
      :nap => tab.press_in("Nap", "enter")
      :book => for button in ["Baby book", "Close"] { tab.press_in(button, "enter") }
      :reload => tab.reload()
      :other_tab => {
        other = open_tab("/")
        other.press("space")
        other.close()
      }
      :new_baby => for button in ["Baby book", "New baby", "Start again"] {
        tab.press_in(button, "enter")
      }
    }

    wait(250ms * dice.below(4))
    var cheers = saved_diary(tab).cheers.size, awake_for = 0s
    if sleep == :new_baby {
      tab.press_in("Start with a kick", "enter")
    } else {
      press_by(tab, Hand.all[dice.below(4)], big_button, is_held: true)
    }

    while awake_for < 700ms {
      pause = [0ms, 100ms, 250ms, 499ms, 500ms][dice.below(5)]
      wait(pause)
      awake_for += pause
      press_by(tab, Hand.all[dice.below(4)], big_button, is_held: true)
      if awake_for >= 500ms { cheers += 1 }
      expect (awake_for, saved_diary(tab).cheers.size) == (awake_for, cheers)
      tried.add(awake_for >= 500ms)
    }
  }

  expect tried.size == 2
}
