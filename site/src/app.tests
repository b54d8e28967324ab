// Ways to open the page and to read what it shows, for the tests in page_tests/.
import json { Json }
import test_tabs { BoundingBox, BrowserTab, css, open_blank_tab, wait }
import ./teaching/diary { Diary, diary_of }
import ./teaching/game { Game }
import ./teaching/parents { raised_by }
import ./ui/link { fragment_for }
import ./ui/whole_baby { WholeBaby }

// Only Chromium has sound, so tests that aren't about it run much faster with it off.
pub fn muted_tab() -> BrowserTab {
  tab = open_blank_tab()
  tab.store(:local, "settings", `{"has_sound":false}`)
  tab
}

pub data Screen { width: Int, height: Int }

pub fn Screen.holds(self, box: BoundingBox) -> Bool {
  box.x >= 0.0
    and box.y >= 0.0
    and box.x + box.width <= F64(@width)
    and box.y + box.height <= F64(@height)
}

// Opens the page in a browser whose saved baby is this text, or that has none.
pub fn open_at(
  address: Str,
  save: Str? = none,
  screen: Screen? = none,
  has_touch: Bool = false,
) -> BrowserTab {
  tab = muted_tab()
  if has_touch { tab.add_touch_screen() }
  if screen is some(size) { tab.resize(size.width, size.height) }
  if save is not none { tab.store(:local, "baby", save) }
  tab.visit(address)
  tab.set_frame_rate(20)
  tab
}

pub fn start() -> BrowserTab {
  tab = open_at("/")
  tab.click("Start with a kick")
  tab
}

// Wakes the baby, and waits until a press would cheer it. It hasn't begun to move by then.
pub fn wake(tab: BrowserTab) -> ignorable BrowserTab {
  tab.press_in("Wake up", "enter")
  wait(500ms)
  tab
}

// Returns the verdict.
pub fn cheer(tab: BrowserTab) -> ignorable Text {
  tab.press_in("Cheer!", "enter")
  tab.texts(css("#verdict"))[0]
}

pub const big_button = css("#cheer")

pub type Hand = mouse | finger | space | enter

// A key that's held repeats before it comes up.
pub fn press_by(tab: BrowserTab, hand: Hand, button: Str, is_held: Bool = false) {
  match hand {
    :mouse => tab.click(button)
    :finger => tab.tap(button)
    :space | :enter => {
      tab.focus(button)
      tab.key_down(hand.name)
      if is_held { tab.key_repeat(hand.name) }
      tab.key_up(hand.name)
    }
  }
}

// Where the near arm and leg are drawn.
pub fn limbs(tab: BrowserTab) -> List<Text?> {
  [
    tab.attribute(css("#baby .near .skin .arm"), "points"),
    tab.attribute(css("#baby .near .skin .shin"), "points"),
  ]
}

pub fn points(tab: BrowserTab) -> List<Text> { tab.texts(css("#recent .points")) }

pub fn charm(tab: BrowserTab) -> Text? { tab.attribute(css(".charm"), "aria-valuenow") }

pub fn mood(tab: BrowserTab) -> Text? { tab.attribute(css("#baby .head"), "data-mood") }

pub fn choose(tab: BrowserTab, trick: Str) {
  tab.press_in(css("#choices button", showing: trick), "enter")
}

pub fn chosen(tab: BrowserTab) -> List<Text> {
  tab.texts(css("#choices [aria-pressed=true] .name"))
}

// Opens the page on a baby who has made these moves, and was cheered after those numbers of them.
pub fn resume(moves: Str, cheers: [Int], name: Str = "", has_touch: Bool = false) -> BrowserTab {
  names = moves.words().list().map(move => "\"{move}\"").join(",")
  times = cheers.map(after => "{after}").join(",")
  open_diary(`{"moves":[` + names + `],"cheers":[` + times + "]}", name, has_touch)
}

fn open_diary(diary: Str, name: Str, has_touch: Bool) -> BrowserTab {
  open_save(`{"typed_name":"` + name + `"}`, diary, has_touch)
}

fn open_save(profile: Str, diary: Str, has_touch: Bool) -> BrowserTab {
  open_at("/", save: `{"profile":` + profile + `,"diary":` + diary + "}", has_touch: has_touch)
}

pub fn resume_game(game: Game, name: Str = "", has_touch: Bool = false) -> BrowserTab {
  open_diary(json.encode(diary_of(game)), name, has_touch)
}

// Opens it on a baby who has learned all five skills.
pub fn resume_graduate(name: Str = "") -> BrowserTab {
  resume_game(raised_by(:attentive, 2), name: name)
}

pub fn resume_guest(guest: WholeBaby, has_touch: Bool = false) -> BrowserTab {
  open_save(json.encode(guest.profile), json.encode(diary_of(guest.game)), has_touch)
}

pub fn resume_ada(game: Game) -> BrowserTab { resume_game(game, name: "Ada") }

pub fn address_of(guest: WholeBaby) -> Text { "/#{fragment_for(guest)}" }

// Ada with 27 wriggles, the last of them a flop, and 9 cheers.
pub const young_ada = "/#deep-416461-usuYbuoYosYfusuYbuoYosYfusuYbuoYosYf-1917381231"

// Bo with 2 wriggles and 1 cheer.
pub const bo = "/#fair-426f-usY-1424189974"

// Two good kicks, a flop that's cheered by mistake, a lucky flagpole and a cheered thumb.
pub const afternoon =
  "lift straighten flop lift straighten flop lift straighten lift flop straighten bend arm_in"

// Reads the book's first line. A closed book is opened for that and closed again, which puts the
// baby down for a nap.
pub fn totals(tab: BrowserTab) -> Text {
  was_closed = tab.count(css("dialog.book")) == 0
  if was_closed { tab.press_in("Baby book", "enter") }
  [text] = tab.texts(css("#totals")) else panic("the book has one line of totals")
  if was_closed { tab.press_in("Close", "enter") }
  text
}

// The wriggles and the cheers in that line, while they're too few to have commas.
pub fn totals_as_numbers(tab: BrowserTab) -> List<Int> {
  totals(tab).words().list().filter_map(word => word.to_int())
}

data Save { diary: Diary }
Save is Json

pub fn saved_diary(tab: BrowserTab) -> Diary {
  json.decode<Save>(tab.stored(:local, "baby") else panic("nothing is saved")).diary
}
