// Where things are on the screen during play, whatever the page is saying.
import test_tabs { BrowserTab, css, wait }
import ../app {
  Hand, Screen, address_of, big_button, bo, chosen, muted_tab, open_at, press_by, resume,
  resume_game, resume_graduate, wake,
}
import ../teaching/histories { ada, ada_with, grown, moving, rounds, sleepwalk }
import ../ui/profile { Profile }
import ../ui/whole_baby { WholeBaby }

with test_tabs

const phones: List<Screen> = [
  Screen { width: 667, height: 375 },
  Screen { width: 844, height: 390 },
  Screen { width: 932, height: 430 },
  Screen { width: 360, height: 640 },
  Screen { width: 390, height: 800 },
]

// Screens from the smallest that the game has to fit, with some on each side of a change of layout.
fn screens() -> List<Screen> {
  var all = List<Screen>()
  for width in [360, 480, 600, 601, 667, 768, 900, 901, 1024, 1280, 1920] {
    for height in [375, 430, 500, 560, 640, 768, 901, 1200] {
      if width >= 667 or height >= 640 { all.push(Screen { width, height }) }
    }
  }

  all
}

// The height of three lines of the verdict, in pixels.
const three_lines = 62.0

fn are_apart(tab: BrowserTab, these: Str, those: Str) -> Bool {
  others = tab.bounding_boxes(css(those))
  tab.bounding_boxes(css(these)).all(box => not others.any(other => box.overlaps(other)))
}

test "on a phone, a late cheer leaves the button where it was, and its notice covers nothing" {
  set_time_limit(120s)
  screen = each(phones)
  tab = resume("lift straighten flop", [])
  tab.resize(screen.width, screen.height)
  wake(tab)
  button = tab.bounding_box("Cheer!")
  tab.press("space")
  wait(300ms)

  expect tab.texts(css("#verdict")) == ["A beat late. “Flop” got more than the kick."]
  verdict = tab.bounding_box(css("#verdict"))
  expect screen.holds(verdict) and verdict.height <= three_lines
  expect screen.holds(button) and tab.bounding_box("Cheer!") == button
  expect tab.is_visible("New habit: The dramatic flop")
  expect are_apart(tab, ".toast", "#latest, #cheer, .toolbar button")
}

fn expect_all_in_view(tab: BrowserTab, screen: Screen) {
  for box in tab.bounding_boxes(css(".stage, #cheer, #verdict")) { expect screen.holds(box) }
  expect not tab.overflows_horizontally(css("html, #verdict"))
}

// Cheers this many times, and checks on every screen that what the page says then does no harm.
// The stage holds both the baby and the caption.
fn expect_nothing_moved_or_hidden(tab: BrowserTab, presses: Int) {
  tab.set_reduced_motion(true)
  wake(tab)
  buttons = screens().map(screen => {
    tab.resize(screen.width, screen.height)
    tab.bounding_box("Cheer!")
  })

  for _ in 0..presses { tab.press("space") }

  wait(300ms)
  is_pip = tab.is_visible("Pip's likeliest way there")
  notices = ".toast, #notices"
  has_notices = not tab.texts(css(notices)).is_empty()
  for i, screen in screens() {
    tab.resize(screen.width, screen.height)
    expect (screen, tab.bounding_box("Cheer!")) == (screen, buttons[i])
    expect_all_in_view(tab, screen)
    if is_pip {
      expect tab.bounding_box(css("#verdict")).height <= three_lines
    }

    expect are_apart(tab, "#verdict", ".stage, #cheer, .toolbar button")
    if has_notices {
      for box in tab.bounding_boxes(css(notices)) { expect screen.holds(box) }
      expect are_apart(tab, notices, ".stage, #cheer, #verdict, .toolbar button")
      expect not tab.overflows_horizontally(css(notices))
    }
  }
}

// These are the longest verdicts, and the widest name that can be typed. A touch screen has a
// taller toolbar, which leaves them less room.
test "on every screen, the baby, the button and the verdict stay in view and in place" {
  set_time_limit(600s)
  (name, moves, presses, words) = each(
    ("Pip", "lift", 1, "It's a step toward the toes."),
    ("Pip", "lift lower", 1, "Oops. “Legs down” got the most"),
    ("Pip", "arm_in", 2, "It's a detour"),
    ("W".repeat(16), "arm_in", 2, "It's a detour"),
  )
  tab = resume(moves, [], name: name, has_touch: true)
  expect_nothing_moved_or_hidden(tab, presses)
  expect tab.has_text(css("#verdict"), words)
}

test "on every screen, the longest verdict about a trick leaves everything in view and in place" {
  set_time_limit(600s)
  history = moving([:arm_out, :arm_out, :lift, :straighten, :lift, :bend, :lift])
  tab = resume_game(ada_with(:sleepwalker, then: history), has_touch: true)
  expect_nothing_moved_or_hidden(tab, 1)
  expect tab.texts(css("#verdict"))
    == ["Oops. “Tuck, reach” got the most, and it gets no closer to the sleepwalker."]
}

test "every trick can be read and chosen by any hand, and none moves the button" {
  set_time_limit(300s)
  screen = each(phones[0], phones[3], Screen { width: 1280, height: 800 })
  hand = each(Hand.all)
  tab = resume_game(ada(), has_touch: hand == :finger)
  tab.resize(screen.width, screen.height)
  tab.focus(big_button)

  // A phone has to scroll to reach the card, so this is measured from the top of the page.
  var places = List<(F64, F64)>()
  for name in tab.texts(css("#choices .name")) {
    match hand {
      :mouse | :finger => press_by(tab, hand, name)
      :space | :enter => for key in ["tab", hand.name] { tab.press(key) }
    }

    expect chosen(tab) == [name]
    expect screen.holds(tab.bounding_box(css("#choices .name", text: name)))
    expect not tab.overflows_horizontally(css("html, #choices button, #choices .name"))
    button = tab.bounding_box("Wake up")
    places.push((button.x, button.y - tab.bounding_box(css("main")).y))
    if screen.width == 1280 {
      for box in tab.bounding_boxes(css(".stage, #choices button, .knack")) {
        expect screen.holds(box)
      }
    }
  }

  expect places.size == 6 and places.all(place => place == places[0])
}

test "on every screen, the longest trick's name fits on one line of the strip and the way" {
  set_time_limit(300s)
  tab = resume_game(ada_with(:sleepwalker, then: rounds(2) + sleepwalk))
  names = css("#recent li:last-child .name, #way li:last-child .name")
  expect tab.texts(names) == ["Sleepwalker", "Sleepwalker"]
  for screen in screens() {
    tab.resize(screen.width, screen.height)
    expect not tab.overflows_horizontally(names)
    for box in tab.bounding_boxes(names) { expect box.height < 24.0 }
  }
}

test "on every screen, there's room for as many notices as can show at once" {
  set_time_limit(600s)
  tab = resume("lift straighten lift bend straighten lower bend", [], has_touch: true)
  is_storage_full = each(false, true)
  tab.set_storage_full(is_storage_full)
  expect_nothing_moved_or_hidden(tab, 2)
  expect tab.count(css(".toast")) == 3
  expect tab.has_text(css("body"), "couldn't be saved") == is_storage_full
  if is_storage_full { expect are_apart(tab, ".toast", "#notices") }
}

test "on every screen, there's room to say that play was dropped, until a cheer needs that room" {
  set_time_limit(600s)
  tab = resume("lift straighten flop lift", [2, 2], name: "W".repeat(16), has_touch: true)
  other_save = tab.stored(:local, "baby")?.replace(`"diary"`, `"saves":1,"diary"`)
  tab.set_storage_full(true)
  tab.press("space")
  tab.store(:local, "baby", other_save)

  // Passing a lesson is the only way to get another notice without a cheer.
  tab.press("space")
  wait(2s)
  tab.press_in("Nap", "enter")
  expect_nothing_moved_or_hidden(tab, 0)
  expect tab.has_text(css(".toast"), "learned the kick!")
  expect tab.has_text(css(".toast"), "was dropped") and tab.has_text(css("#notices"), "be saved")

  tab.press("space")
  expect not tab.has_text(css("body"), "was dropped")
}

test "on every screen, there's room to say that a link is bad, until a cheer needs that room" {
  set_time_limit(600s)
  tab = resume("lift straighten lift bend straighten lower bend", [], has_touch: true)
  tab.set_storage_full(true)
  tab.visit("/#hello")
  presses = each(0, 2)
  expect_nothing_moved_or_hidden(tab, presses)
  expect tab.is_visible("That link doesn't hold a whole baby.") == (presses == 0)
}

test "on every screen, there's room to greet a link's baby and tell of an unreadable save" {
  set_time_limit(600s)
  tab = muted_tab()
  tab.add_touch_screen()
  tab.store(:local, "baby", `{"diary":`)
  tab.set_storage_full(each(false, true))
  tab.visit(bo)
  expect_nothing_moved_or_hidden(tab, 0)
  expect tab.is_visible("Bo has come to play.") and tab.has_text(css(".toast"), "couldn't be read")
}

test "play begins with everything in view, however far down the welcome card's button was" {
  set_time_limit(120s)
  screen = each(phones)
  tab = open_at("/", screen: screen)
  tab.click("Start with a kick")
  wait(300ms)
  expect_all_in_view(tab, screen)
}

test "a graduate with a long name still fits on a phone" {
  set_time_limit(120s)
  tab = resume_graduate(name: "Mohammed Hamza W")
  tab.resize(667, 375)
  expect not tab.overflows_horizontally(css("html, .lesson"))
}

test "on every screen, the widest name fits in the cards, the notices and the book" {
  set_time_limit(300s)
  name = "W".repeat(16)
  tab = match each("newborn", "pupil", "graduate") {
    "newborn" => resume("", [], name: name)
    "pupil" => {
      pupil = resume("lift straighten flop lift", [2, 2], name: name)
      pupil.press("space")
      wait(2s)
      expect pupil.is_visible("{name} learned the kick!")
      pupil
    }
    else => resume_graduate(name: name)
  }

  tab.set_reduced_motion(true)
  tab.press_in("Baby book", "enter")
  tab.press_in("New baby", "enter")
  for screen in screens() {
    tab.resize(screen.width, screen.height)
    expect not tab.overflows_horizontally(css("html, .floor > *, dialog[open], .toast"))
  }
}

test "on a phone, the widest names and long totals fit in a link's question and its greeting" {
  set_time_limit(300s)
  (name, screen) = ("W".repeat(16), each(phones[0], phones[3]))
  tab = resume("lift straighten flop ".repeat(3000), [], name: name)
  tab.set_reduced_motion(true)
  tab.resize(screen.width, screen.height)
  tab.visit(address_of(WholeBaby {
    profile: Profile { typed_name: name },
    game: grown(9000, 1800, 0),
  }))

  expect tab.has_text(css("dialog[open]"), "Here: 9,000 wriggles and 0 cheers.")
  expect tab.has_text(css("dialog[open]"), "In the link: 9,000 wriggles and 1,800 cheers.")
  for box in tab.bounding_boxes(css("dialog[open], dialog[open] :is(h2, p, button)")) {
    expect screen.holds(box)
  }

  expect not tab.overflows_horizontally(css("html, dialog[open]"))

  tab.click("Replace")
  expect tab.is_visible("{name} has come to play.")
    and not tab.overflows_horizontally(css(".toast"))
  expect_all_in_view(tab, screen)
  expect are_apart(tab, ".toast", ".stage, #cheer, #verdict, .toolbar button")
}
