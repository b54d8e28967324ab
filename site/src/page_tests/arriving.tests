// Opening a link in a browser that has no baby to lose.
import test_tabs { css, wait }
import ../app { address_of, charm, chosen, mood, muted_tab, open_at, resume, totals }
import ../teaching/entries { Entry }
import ../teaching/histories { ada_with, grown, sleepwalk }
import ../ui/link { as_ada, sleepwalking_ada }

with test_tabs

const greeting = "Ada has come to play."
const refusal = "That link doesn't hold a whole baby."

test "a link goes straight to its baby, who's saved, and play goes on" {
  tab = open_at(address_of(sleepwalking_ada()))
  expect tab.is_visible(greeting) and not tab.is_visible("Start with a kick")
  expect tab.address() == "/" and mood(tab) == "asleep" and charm(tab) == "10"
  expect (tab.attribute(css("main"), "style") else "").contains("#8a5636")
  expect chosen(tab) == ["Sleepwalker"] and tab.texts(css("#knack")) == ["94%"]
  expect tab.texts(css("#choices button:has(.learned) .name")) == ["Sleepwalker"]

  tab.press_in("Baby book", "enter")
  expect totals(tab) == "45 wriggles and 12 cheers so far"
  expect tab.texts(css("#tricks li:first-child p"))
    == ["3 times", "First on wriggle 30", "Learned on wriggle 42"]
  expect tab.texts(css("#habits h4")) == ["The dramatic flop"]
  expect tab.has_text(css("#habits .facts"), "6 times in all")

  tab.press("escape")
  tab.press("space")
  wait(2700ms)
  tab.reload()
  expect tab.count(css(".toast")) == 0
  expect totals(tab) == "47 wriggles and 12 cheers so far"
}

test "a link keeps the order of two cheers and the choice between them" {
  is_cheered_again = each(true, false)
  var history = sleepwalk + [Entry.cheer, :choice(none)]
  if is_cheered_again { history.push(:cheer) }
  history.push(:choice(:sleepwalker))

  tab = open_at(address_of(as_ada(ada_with(:sleepwalker, then: history))))
  expect tab.texts(css("#knack")) == [if is_cheered_again { "65%" } else { "35%" }]
  tab.press_in("Baby book", "enter")
  expect tab.texts(css("#habits h4")).join(", ")
    == if is_cheered_again { "The dramatic flop, The plank" } else { "The dramatic flop" }
}

test "a link that's cut anywhere brings nobody and saves nothing, and the whole one then works" {
  set_time_limit(300s)
  whole = address_of(sleepwalking_ada())
  end = each(3..=whole.size)
  tab = open_at(if end == whole.size { "/#hello" } else { whole[..end] })
  expect tab.is_visible(refusal) and tab.is_visible("Start with a kick")
  expect tab.stored_keys(:local) == ["settings"] and tab.address() == "/"

  tab.visit(whole)
  expect tab.is_visible(greeting) and not tab.is_visible(refusal) and tab.address() == "/"
  tab.reload()
  expect tab.is_visible("Ada's likeliest way there")
}

test "a bad link doesn't disturb a baby who's playing, and is answered each time" {
  tab = resume("lift straighten", [2])
  tab.press("space")
  save = tab.stored(:local, "baby")
  for address in ["/#hello", "/#hello", "/#%", "/#%ff"] {
    tab.visit(address)
    expect tab.is_visible(refusal) and tab.count(css(".toast")) == 1 and tab.address() == "/"
    expect tab.is_visible("Cheer!") and tab.stored(:local, "baby") == save
  }

  wait(11s)
  expect not tab.is_visible(refusal)
}

test "a link that has picked up a query still brings its baby, and the query goes too" {
  tab = open_at("/?from=chat#fair-426f-usY-1424189974")
  expect tab.is_visible("Bo has come to play.") and tab.address() == "/"
}

test "a # with nothing after it is no link" {
  tab = open_at("/#")
  expect tab.is_visible("Start with a kick") and tab.count(css(".toast")) == 0
}

test "a pasted link closes the book, and Back doesn't open it again" {
  tab = open_at("/")
  tab.click("Deep")
  tab.click("Baby book")
  tab.visit(address_of(sleepwalking_ada()))
  expect tab.is_visible(greeting) and tab.count(css("dialog[open]")) == 0

  tab.press("space")
  wait(6s)
  tab.back()
  expect tab.address() == "/" and tab.is_visible("Cheer!") and not tab.is_visible(greeting)
}

test "a baby who arrives when nothing can be saved is saved once there's room" {
  tab = muted_tab()
  tab.set_storage_full(true)
  tab.visit(address_of(sleepwalking_ada()))
  expect tab.is_visible(greeting) and tab.has_text(css("#notices"), "couldn't be saved")
  tab.set_storage_full(false)
  tab.press("space")
  tab.reload()
  expect tab.is_visible("Ada's likeliest way there")
}

test "three hours of play arrive with the whole book" {
  set_time_limit(300s)
  tab = open_at(address_of(as_ada(grown(9000, 1800, 90))))
  expect totals(tab) == "9,000 wriggles and 1,800 cheers so far"
}
