// Opening a link in a browser that already has a baby.
import test_tabs { BrowserTab, css, open_tab, wait }
import ../app { address_of, bo, mood, open_at, resume, resume_game, totals, wake, young_ada }
import ../teaching/entries { Entry }
import ../teaching/histories { ada, moving, played }
import ../ui/link { as_ada, sleepwalking_ada }

with test_tabs

const question = "Replace Bo with Ada from the link?"
const greeting = "Ada has come to play."

fn asking_about_bo() -> BrowserTab {
  tab = resume("lift straighten", [2], name: "Bo")
  tab.visit(address_of(sleepwalking_ada()))
  expect tab.is_visible(question)
  tab
}

type Answer = yes | no | escape | reload

test "a link replaces a baby only after a yes, whether it's pasted in or opened in a new tab" {
  (answer, is_pasted) = (each(Answer.all), each(true, false))
  first = resume("lift straighten", [2], name: "Bo")
  save = first.stored(:local, "baby")
  address = address_of(sleepwalking_ada())
  if is_pasted { first.visit(address) }
  tab = if is_pasted { first } else { open_tab(address) }
  expect tab.is_visible(question) and tab.stored(:local, "baby") == save and tab.address() == "/"

  match answer {
    :yes => tab.press_in("Replace", "space")
    :no => tab.press_in("Cancel", "space")
    :escape => tab.press("escape")
    :reload => tab.reload()
  }

  is_replaced = answer == :yes
  expect tab.is_visible(greeting) == is_replaced and not tab.is_visible(question)
  expect (tab.stored(:local, "baby") == save) == not is_replaced and mood(tab) == "asleep"
  tab.reload()
  expect tab.is_visible("{if is_replaced { "Ada" } else { "Bo" }}'s likeliest way there")
}

test "a name, a wriggle or a cheer is each enough to be asked about" {
  tab = match each("name", "wriggle", "cheer") {
    "name" => resume("", [], name: "Pip")
    "wriggle" => resume("lift", [])
    else => resume("", [0])
  }

  tab.visit(address_of(sleepwalking_ada()))
  expect tab.is_visible("Replace Pip with Ada from the link?")
}

test "a newborn whose name is only spaces isn't asked about" {
  tab = open_at(bo, save: `{"profile":{"typed_name":"   "}}`)
  expect tab.is_visible("Bo has come to play.") and tab.count(css("dialog[open]")) == 0
}

test "a baby who's just like the link's is asked about only if his skin is different" {
  skin = each("deep", "fair")
  diary = `{"moves":["lift","straighten"],"cheers":[2]}`
  tab = open_at(
    bo,
    save: `{"profile":{"typed_name":"Bo","skin":"` + skin + `"},"diary":` + diary + "}",
  )
  expect tab.is_visible("Bo has come to play.") == (skin == "fair")
  if skin == "deep" {
    expect tab.is_visible("Replace Bo with Bo from the link?")
    expect asks(tab, "Here: 2 wriggles and 1 cheer.")
    expect asks(tab, "In the link: 2 wriggles and 1 cheer.")
  }
}

test "the same link twice asks nothing, but it does once she has played on" {
  address = address_of(sleepwalking_ada())
  open_tab(address).close()
  tab = open_tab(address)
  expect tab.is_visible(greeting) and tab.count(css("dialog[open]")) == 0

  wake(tab)
  tab.press("space")

  tab.visit(address)
  expect tab.is_visible("Replace Ada with Ada from the link?")
}

test "a baby who was playing naps while you think, so a yes still counts" {
  tab = resume("lift straighten", [2], name: "Bo")
  tab.press("space")
  wait(1300ms)
  tab.visit(address_of(sleepwalking_ada()))
  wait(10s)
  tab.click("Replace")
  expect tab.is_visible(greeting)

  // She doesn't finish the movement that Bo had begun.
  tab.press("space")
  wait(1s)
  expect totals(tab) == "45 wriggles and 12 cheers so far"
}

const older_bo = `{"profile":{"typed_name":"Bo"},"diary":{"moves":["lift","straighten","flop"]}}`

test "a yes doesn't erase what another tab has played meanwhile, heard or not" {
  tab = asking_about_bo()
  tab.store(:local, "baby", older_bo, is_heard: each(true, false))
  tab.click("Replace")
  expect tab.is_visible("Nothing was erased. The baby has changed in another tab.")
  expect tab.stored(:local, "baby") == older_bo and not tab.is_visible(greeting)
}

test "a tab that missed another's save asks about that baby" {
  tab = resume("", [])
  tab.store(:local, "baby", older_bo, is_heard: false)
  tab.visit(address_of(sleepwalking_ada()))
  expect tab.is_visible(question) and tab.stored(:local, "baby") == older_bo
}

test "of two tabs that both ask, only the first yes erases anything" {
  first = asking_about_bo()
  second = open_tab(address_of(as_ada(ada())))
  for tab in [second, first] { tab.click("Replace") }

  expect second.is_visible(greeting) and not first.is_visible(greeting)
  expect totals(first) == "27 wriggles and 9 cheers so far"
}

test "a link takes the place of any question that's open" {
  tab = if each(true, false) {
    asking_about_bo()
  } else {
    erasing = resume("lift straighten", [2], name: "Bo")
    for button in ["Baby book", "New baby"] { erasing.click(button) }

    erasing
  }

  tab.visit(address_of(as_ada(ada())))
  tab.click("Replace")
  expect tab.is_visible(greeting) and tab.count(css("dialog[open]")) == 0
  expect totals(tab) == "27 wriggles and 9 cheers so far"
}

fn asks(tab: BrowserTab, words: Str) -> Bool { tab.has_text(css("dialog[open]"), words) }

test "an old link to the same baby says how far each has got" {
  older_ada = "/#deep-416461-usuYbuoYosYfusuYbuoYosYfusuYbuoYosYfSoosYbufoosYbufoosYbuf-449367736"
  open_tab(older_ada).close()
  tab = open_tab(young_ada)
  expect tab.is_visible("Replace Ada with Ada from the link?")
  expect asks(tab, "Here: 45 wriggles and 12 cheers.")
  expect asks(tab, "In the link: 27 wriggles and 9 cheers.")
  expect asks(tab, "Ada's skills and baby book in this browser will be gone for good.")

  (answer, left) = each(("Cancel", "45 wriggles"), ("Replace", "27 wriggles"))
  tab.press_in(answer, "enter")
  expect totals(tab).starts_with(left)
}

test "the question counts a newborn's nothing, and a single cheer" {
  tab = resume("", [], name: "Ada")
  tab.visit(bo)
  expect asks(tab, "Here: 0 wriggles and 0 cheers.")
  expect asks(tab, "In the link: 2 wriggles and 1 cheer.")
}

type Before = nothing | unsaved_play | unheard_save

test "the question gives the totals that the book has after a no, and after a yes" (
  here: List<Entry>,
  in_the_link: List<Entry>,
  before: Before,
) {
  set_time_limit(300s)
  tab = resume_game(played(here), name: "Bo")
  match before {
    :nothing => {}
    :unsaved_play => {
      tab.set_storage_full(true)
      wake(tab)
      tab.press("space")
      wait(1s)
    }
    :unheard_save => tab.store(:local, "baby", older_bo, is_heard: false)
  }

  for (answer, label) in [("Cancel", "Here"), ("Replace", "In the link")] {
    tab.visit(address_of(as_ada(played(moving([:lift]) + in_the_link))))
    asked = copy tab.texts(css("dialog[open]"))[0]
    tab.press_in(answer, "enter")
    expect asked.contains("{label}: {totals(tab).replace(" so far", ".")}")
  }
}
