// What can be heard, and when.
import test_tabs { BrowserTab, css, open_blank_tab, wait }
import ../app { Hand, big_button, press_by }
import ../ui/sound { Speaker }

// As in a browser, the notes that are played while it's suspended wait to be heard.
type Listener {
  notes: Int = 0,
  is_hushed: Bool = true,
  waiting: Int = 0,
  is_running: Bool = true,
  refusals: Int = 0,
}

Listener is Speaker {
  fn play(edit self, _semitones: Int, _loudness: F64, _delay: F64) {
    @is_hushed = false
    if @is_running { @notes += 1 } else { @waiting += 1 }
  }

  fn hush(edit self) {
    @is_hushed = true
    @waiting = 0
  }

  fn is_suspended(edit self) -> Bool { not @is_running }

  fn resume(edit self) {
    if @refusals > 0 {
      @refusals -= 1
      return
    }

    @is_running = true
    @notes += replace(edit @waiting, 0)
  }
}

with test_tabs, Speaker = Listener {}

// The first movement starts at 1.2 seconds, and this stops just after it has landed.
fn play_one_note() -> BrowserTab {
  tab = open_blank_tab()
  tab.add_touch_screen()
  tab.visit("/")
  tab.set_frame_rate(20)
  tab.click("Start with a kick")
  wait(1250ms)
  expect Speaker.notes == 0
  wait(200ms)
  expect Speaker.notes == 1
  tab
}

test "turning the sound off during play stops the notes, and turning it on brings them back" {
  set_time_limit(120s)
  tab = play_one_note()
  tab.click("Sound")
  wait(6s)
  tab.press("space")
  expect tab.count(css("#recent li")) == 6 and tab.count(css("#recent .cheered")) == 1
  expect Speaker.notes == 1

  tab.click("Sound")
  wait(1200ms)
  expect Speaker.notes == 2
}

test "turning the sound off, in any tab, cuts short the notes that have begun or are lined up" {
  set_time_limit(120s)
  tab = play_one_note()
  tab.press("space")
  expect not Speaker.is_hushed
  if each(true, false) {
    tab.click("Sound")
  } else {
    tab.store(:local, "settings", `{"has_sound":false}`)
  }

  expect Speaker.is_hushed
}

test "a cheer brings back sound that the browser has suspended" {
  set_time_limit(120s)
  tab = play_one_note()
  Speaker.is_running = false
  tab.click("Cheer!")
  expect Speaker.is_running

  heard = Speaker.notes
  wait(1200ms)
  expect Speaker.notes == heard + 1
}

test "every press of the big button brings the sound back if it's on, without the missed notes" {
  set_time_limit(120s)
  (hand, is_napping, has_sound) = (each(Hand.all), each(false, true), each(true, false))
  tab = play_one_note()
  Speaker.is_running = false
  wait(3600ms)
  if is_napping { tab.click("Nap") }
  if not has_sound { tab.click("Sound") }

  press_by(tab, hand, big_button)

  // A cheer with full charm is four notes.
  expect Speaker.is_running == has_sound
  expect Speaker.notes == if has_sound and not is_napping { 5 } else { 1 }
}

test "a tap brings the sound back on a phone that refuses until the finger lifts" {
  set_time_limit(120s)
  tab = play_one_note()
  Speaker.is_running = false
  Speaker.refusals = 1
  tab.tap("Cheer!")
  expect Speaker.is_running
}
