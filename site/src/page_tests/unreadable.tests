// What becomes of a save that can't be read, and what the page says about it.
import test_tabs { BrowserTab, css, open_tab, wait }
import ../app {
  address_of, big_button, bo, cheer, muted_tab, open_at, resume, resume_game, totals_as_numbers,
}
import ../baby/body { Move }
import ../teaching/diary { diary_of }
import ../teaching/entries { Entry }
import ../teaching/histories { ada_with, played }
import ../ui/link { sleepwalking_ada }

with test_tabs

const words = "Your saved baby couldn't be read, so this is a new one. "
  + "The old save is still kept in this browser."

const notice = "Your saved baby couldn't be read. The old save is still kept in this browser."

const cut_off = `{"profile":{"typed_name":"Ada"},"diary":{"moves":["lift","stra`
const impossible = `{"profile":{"typed_name":"Ada"},"diary":{"moves":["lift","lift"],"cheers":[]}}`

test "a save that can't be true gives a new baby" {
  expect resume(each("lift lift", "somersault"), []).is_visible("Start with a kick")
}

test "a save that can't be true is set aside, and isn't overwritten" {
  tab = resume("lift straighten lift lift", [2], name: "Ada")
  text = tab.stored(:local, "baby")
  tab.click("Start with a kick")
  wait(2s)
  expect tab.stored(:local, "baby.unread") == text
}

test "a save with a choice that can't be true is set aside" {
  tab = resume_game(ada_with(:thinker))
  save = tab.stored(:local, "baby") else panic("nothing is saved")
  (was, now) =
    each((`"moves":27`, `"moves":28`), (`"cheers":9`, `"cheers":-1`), ("thinker", "juggler"))
  tab.store(:local, "baby", save.replace(was, now), is_heard: false)
  tab.reload()
  expect tab.has_text(css("main"), "Your saved baby couldn't be read")
}

test "any diary, damaged or not, either comes back whole, or is set aside with a word" (
  history: List<Entry>,
  stray_move: Move?,
  stray_cheer: i8?,
  at: u8,
) {
  set_time_limit(120s)
  diary = diary_of(played(history))
  var moves = copy diary.moves, cheers = copy diary.cheers
  if stray_move is some(move) { moves.insert(Int(at) % (moves.size + 1), move) }
  if stray_cheer is some(after) { cheers.insert(Int(at) % (cheers.size + 1), after) }

  tab = resume(moves.map(move => move.name).join(" "), cheers)
  text = tab.stored(:local, "baby")
  was_told = tab.has_text(css("main"), "Your saved baby couldn't be read")
  tab.press_in("Wake up", "enter")
  tab.reload()
  counted = totals_as_numbers(tab)
  if counted == [moves.size, cheers.size] {
    expect tab.stored(:local, "baby.unread") is none and not was_told
  } else {
    expect counted == [0, 0] and tab.stored(:local, "baby.unread") == text and was_told
  }
}

test "an unreadable save is explained, in view, until play starts" {
  set_time_limit(120s)
  (save, (width, height)) = (each(cut_off, impossible), each((360, 640), (1280, 800)))
  tab = open_at("/", save: save)
  tab.resize(width, height)
  wait(1m)
  expect tab.is_visible("Start with a kick") and tab.count(css("#recent li")) == 0
  expect tab.is_visible(words)
  box = tab.bounding_box(css("p", text: words))
  expect box.x >= 0.0 and box.x + box.width <= F64(width)
  expect box.y >= 0.0 and box.y + box.height <= F64(height)

  tab.click("Start with a kick")
  expect not tab.is_visible(words) and tab.stored(:local, "baby.unread") == save
}

test "a first visit, a good save and a new baby say nothing of an unreadable one" {
  tab = open_at("/")
  expect tab.is_visible("Start with a kick") and not tab.is_visible(words)
  tab.close()

  saved = resume(each("", "lift"), [])
  expect not saved.is_visible(words)
  for button in ["Baby book", "New baby", "Start again"] { saved.press_in(button, "enter") }

  expect saved.is_visible("Start with a kick") and not saved.is_visible(words)
}

type Turn = rename | choose_skin | fill_storage | start | new_baby | play_elsewhere

test "whatever comes next, the words stay just until some tab plays or this one starts again" {
  set_time_limit(300s)
  tab = open_at("/", save: cut_off)
  var is_owed = true, is_full = false
  for turn in [each(Turn.all), each(Turn.all), Turn.new_baby] {
    is_newborn = tab.is_visible("Start with a kick")
    match turn {
      :rename => if is_newborn { tab.type("Baby's name", "Bo") }
      :choose_skin => if is_newborn { tab.press_in("Deep", "space") }
      :fill_storage => {
        is_full = true
        tab.set_storage_full(true)
      }
      :start => tab.press_in(big_button, "enter")
      :new_baby => for button in ["Baby book", "New baby", "Start again"] {
        tab.press_in(button, "enter")
      }
      :play_elsewhere => {
        other = open_tab("/")
        other.press("space")
        wait(2s)
        other.close()
      }
    }

    if turn is :start | :new_baby or (turn == :play_elsewhere and not is_full) { is_owed = false }
    expect tab.is_visible(words) == is_owed

    // What the words promise is true, even if there's no room to set the save aside.
    expect ["baby", "baby.unread"].any(key => tab.stored(:local, key) == cut_off)
  }
}

fn has_the_notice(tab: BrowserTab) -> Bool {
  tab.texts(css(".toast")).any(text => text.starts_with(notice))
}

type Ending = cheer | dismiss | reload

test "a link's baby who takes the place of an unreadable save comes with a notice, which waits" {
  tab = open_at(bo, save: cut_off)
  expect tab.is_visible("Bo has come to play.") and has_the_notice(tab)
  expect tab.count(css("dialog[open]")) == 0 and tab.stored(:local, "baby.unread") == cut_off

  // The second press comes too soon to be a cheer.
  wait(1m)
  for _ in 0..2 { tab.press("space") }

  wait(500ms)
  expect has_the_notice(tab)
  match each(Ending.all) {
    :cheer => tab.press("space")
    :dismiss => tab.press_in("OK", "enter")
    :reload => tab.reload()
  }

  expect not has_the_notice(tab)
  tab.reload()
  expect tab.is_visible("Bo's likeliest way there") and tab.count(css(".toast")) == 0
}

test "a link's baby reaches this browser's other tabs, and a save that can't be read is set aside" {
  other = open_at("/", save: `{"diary":`)
  tab = open_tab(address_of(sleepwalking_ada()))
  expect tab.is_visible("Ada has come to play.")
    and tab.stored(:local, "baby.unread") == `{"diary":`
  expect other.is_visible("Ada's likeliest way there")
    and not other.is_visible("Ada has come to play.")
}

test "a link that's cut short leaves the welcome card to tell of an unreadable save" {
  tab = open_at(bo[..bo.size - 1], save: cut_off)
  expect tab.is_visible("That link doesn't hold a whole baby.") and tab.is_visible(words)
  expect tab.count(css(".toast")) == 1
}

type Route = opened | pasted | pasted_after_naming | pasted_after_damage | pasted_while_full

test "however a link comes, the page tells of the save that it replaces just if that's unreadable" {
  set_time_limit(120s)
  good = `{"profile":{"typed_name":"Ada"},"diary":{"moves":["lift"]}}`
  (save, route) = (each<Text?>(cut_off, impossible, "", good, none), each(Route.all))
  tab = muted_tab()
  tab.store(:local, "baby", if route == :pasted_after_damage { good } else { save })
  if route != :opened { tab.visit("/") }
  match route {
    :opened | :pasted => {}
    :pasted_after_naming => if save != good { tab.type("Baby's name", "Cy") }
    :pasted_after_damage => tab.store(:local, "baby", save, is_heard: each(true, false))
    :pasted_while_full => {
      tab.set_storage_full(true)
      tab.press("space")
      wait(2s)
      tab.set_storage_full(each(true, false))
    }
  }

  tab.visit(bo)
  if tab.count(css("dialog[open]")) == 1 { tab.press_in("Replace", "enter") }
  expect tab.is_visible("Bo has come to play.")

  is_unreadable = save is not none and save != good
  expect has_the_notice(tab) == is_unreadable
  expect tab.count(css(".toast")) == if is_unreadable { 2 } else { 1 }
  if is_unreadable {
    expect ["baby", "baby.unread"].any(key => tab.stored(:local, key) == save)
  }
}

fn dismiss(tab: BrowserTab, text: Str) {
  at = tab.texts(css(".toast")).find_where(it => it.starts_with(text)) else panic("it's showing")
  tab.press_in(css(".toast:nth-child({at + 1}) button", text: "OK"), "enter")
}

type Answer = dismiss_dropped_play | dismiss_unreadable_save | cheer

test "notices of dropped play and of an unreadable save go one at a time, or both at a cheer" {
  tab = muted_tab()
  tab.store(:local, "baby", `{"diary":`)
  tab.set_storage_full(true)
  tab.visit(bo)
  tab.store(:local, "baby", `{"profile":{"typed_name":"Cy"},"diary":{"moves":["lift"]}}`)
  wait(1m)
  dropped = "Cy carried on in another tab, so the play that couldn't be saved here was dropped."
  expect tab.is_visible(dropped) and tab.is_visible(notice) and tab.count(css(".toast")) == 2

  answer = each(Answer.all)
  match answer {
    :dismiss_dropped_play => dismiss(tab, dropped)
    :dismiss_unreadable_save => dismiss(tab, notice)
    :cheer => {
      for pause in [300ms, 300ms] {
        tab.press("space")
        wait(pause)
        expect tab.is_visible("Cheer!") and tab.is_visible(dropped) and tab.is_visible(notice)
      }

      cheer(tab)
    }
  }

  expect tab.is_visible(dropped) == (answer == :dismiss_unreadable_save)
  expect tab.is_visible(notice) == (answer == :dismiss_dropped_play)
}
