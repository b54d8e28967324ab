// Copying a link to the baby, and opening it in another browser.
import test_tabs { BrowserTab, css, open_tab, wait }
import ../app { Hand, mood, press_by, resume, resume_guest, start, totals, wake }
import ../ui/copy_link { Copier }
import ../ui/link { sleepwalking_ada }

with test_tabs

// A test's tab takes an address without its site.
fn open_elsewhere(link: Str) -> BrowserTab {
  (site, address) = link.cut_text("/#")
  expect site.starts_with("http") and not link.has(' ')
  open_tab("/#{address else panic("this is no link to a baby")}", browser: "laptop")
}

fn copy_link(tab: BrowserTab) -> Text {
  for button in ["Baby book", "Copy link"] { tab.press_in(button, "enter") }

  expect tab.is_visible("Link copied.")
  tab.copied() else panic("nothing was copied")
}

test "any hand can copy a link that brings the same book, and the save is untouched" {
  set_time_limit(120s)
  hand = each(Hand.all)
  tab = resume_guest(sleepwalking_ada(), has_touch: hand == :finger)
  tab.resize(360, 640)
  tab.press_in("Baby book", "enter")
  save = tab.stored(:local, "baby")
  expect not tab.is_visible("Link copied.")
  expect tab.bounding_box("Copy link").y == tab.bounding_box("Print").y
  press_by(tab, hand, "Copy link")

  expect tab.is_visible("Link copied.") and tab.count(css("textarea")) == 0
  expect tab.stored(:local, "baby") == save and mood(tab) == "asleep"
  message = tab.bounding_box(css("p", text: "Link copied."))
  expect message.y + message.height <= 640.0 and not tab.overflows_horizontally(css("dialog.book"))

  laptop = open_elsewhere(tab.copied() else "")
  laptop.press_in("Baby book", "enter")
  pages = css("dialog.book > :not(footer, .toasts)")
  expect laptop.texts(pages) == tab.texts(pages)

  tab.set_printing(true)
  expect not tab.is_visible("Copy link") and not tab.is_visible("Link copied.")
}

test "a link brings the name and the skin, but not the pace or the sound" {
  set_time_limit(120s)
  name = each("Zoë & Jo #2 100%", "小明👶", "")
  tab = open_tab("/")
  tab.type("Baby's name", name)
  for button in ["Deep", "Wild", "Sound", "Start with a kick"] { tab.click(button) }

  wait(2s)
  laptop = open_elsewhere(copy_link(tab))
  expect laptop.is_visible("{if name == "" { "Pip" } else { name }} has come to play.")
  expect laptop.attribute(css("main"), "style") == tab.attribute(css("main"), "style")
  for button in ["Wriggly", "Sound"] {
    expect laptop.attribute(button, "aria-pressed") == "true"
    expect tab.attribute(button, "aria-pressed") == "false"
  }
}

test "a link holds the baby as it is at that moment, and later play doesn't reach the copy" {
  set_time_limit(120s)
  tab = resume("lift straighten", [2])
  first = copy_link(tab)
  tab.press("escape")
  tab.set_storage_full(true)
  wake(tab)
  tab.press("space")

  tab.press_in("Baby book", "enter")
  expect not tab.is_visible("Link copied.")
  tab.press("escape")
  is_first = each(true, false)
  second = copy_link(tab)
  laptop = open_elsewhere(if is_first { first } else { second })

  tab.set_storage_full(false)
  tab.press("escape")
  tab.press("space")
  wait(3s)
  expect totals(laptop) == "2 wriggles and {if is_first { "1 cheer" } else { "2 cheers" }} so far"
}

test "the book has no link to copy until the baby has made a wriggle" {
  tab = start()
  wait(500ms)
  tab.press("space")
  tab.press_in("Baby book", "enter")
  expect tab.is_visible("Print") and not tab.is_visible("Copy link")

  tab.press("escape")
  tab.press("space")
  wait(1500ms)
  tab.press_in("Baby book", "enter")
  expect tab.is_visible("Copy link")
}

type Refuser {}

Refuser is Copier {
  fn write(self, _text: Str) -> Copier.write { :refused }
}

test "if the browser refuses, the book shows the link" with Copier = Refuser {} {
  set_time_limit(120s)
  tab = resume_guest(sleepwalking_ada())
  tab.resize(360, 640)
  save = tab.stored(:local, "baby")
  for button in ["Baby book", "Copy link"] { tab.click(button) }

  field = css("textarea")
  expect not tab.is_visible("Link copied.") and tab.stored(:local, "baby") == save
  expect tab.is_visible(field) and tab.is_focused(field)
  box = tab.bounding_box(field)
  expect box.y >= 0.0 and box.y + box.height <= 640.0
  expect not tab.overflows_horizontally(css("html, dialog.book, textarea"))
  expect open_elsewhere(tab.value(field)).is_visible("Ada has come to play.")

  tab.set_printing(true)
  expect not tab.is_visible(css("dialog.book footer *")) and not tab.is_visible(field)
}
