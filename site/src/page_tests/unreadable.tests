// What the page says about a save that it can't read.
import test_tabs { BrowserTab, css, wait }
import ../app { muted_tab, resume }

with test_tabs

const words = "Your saved baby couldn't be read, so this is a new one. "
  + "The old save is still kept in this browser."

const cut_off = `{"profile":{"typed_name":"Ada"},"diary":{"moves":["lift","stra`
const impossible = `{"profile":{"typed_name":"Ada"},"diary":{"moves":["lift","lift"],"cheers":[]}}`

fn open_on(save: Str) -> BrowserTab {
  tab = muted_tab()
  tab.store(:local, "baby", save)
  tab.visit("/")
  tab
}

test "an unreadable save is explained, in view, until play starts" {
  set_time_limit(120s)
  (save, (width, height)) = (each(cut_off, impossible), each((360, 640), (1280, 800)))
  tab = open_on(save)
  tab.resize(width, height)
  wait(1m)
  expect tab.is_visible("Start with a kick") and tab.count(css("#recent li")) == 0
  expect tab.is_visible(words)
  box = tab.bounding_box(css("p", text: words))
  expect box.x >= 0.0 and box.x + box.width <= F64(width)
  expect box.y >= 0.0 and box.y + box.height <= F64(height)

  tab.click("Start with a kick")
  expect not tab.is_visible(words) and tab.stored(:local, "baby.unread") == save
}

test "a first visit, a good save and a new baby say nothing of an unreadable one" {
  tab = muted_tab()
  tab.visit("/")
  expect tab.is_visible("Start with a kick") and not tab.is_visible(words)
  tab.close()

  saved = resume(each("", "lift"), [])
  expect not saved.is_visible(words)
  for button in ["Baby book", "New baby", "Start again"] { saved.press_in(button, "enter") }

  expect saved.is_visible("Start with a kick") and not saved.is_visible(words)
}
