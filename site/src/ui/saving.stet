// Keeps the baby in the browser's storage, and gives way to any other tab that saves it.
import json { Json }
import storage
import ../teaching/diary { Diary, diary_of }
import ../teaching/game { Game }
import ./play
import ./profile { Profile }
import ./warnings
import ./whole_baby { WholeBaby }

const save_key = "baby"

// `saves` makes every save a change, so other tabs hear even one that only wakes the baby.
pub data SavedBaby { profile: Profile = Profile {}, diary: Diary = Diary {}, saves: Int = 0 }
SavedBaby is Json

// The slot sets aside a save that this refuses, so a new baby doesn't overwrite it.
fn read_saved(text: Str) -> SavedBaby? {
  found = try json.try_decode<SavedBaby>(text)
  if found.diary.can_be_replayed() { found } else { none }
}

// When another tab plays with the baby, this one follows along and stays out of the way.
live slot =
  storage.slot(save_key, SavedBaby {}, from_text: read_saved, on.outside_change: adopt_heard_save())

// A slot whose save has failed stops following, and keeps its own value. This carries on for it.
live other_tabs = storage.watch(save_key, on.outside_change: adopt_any_unseen_save())

// What this tab last read, or last handed to the slot.
pub var latest = @slot.value

// What storage held when this tab last read it or managed to save. Any other save is another tab's.
var seen_text = Storage.get(:local, save_key)

// Unsaved play is dropped if another tab saves.
var has_unsaved_play = false

// This is set when a save finds that another tab has got there first.
var must_give_way = false

// Whether the newborn stands in for a save that couldn't be read. This lasts until play starts,
// whereas the slot forgets as soon as the newborn is given a name.
pub var was_unreadable = @slot.is_unreadable

// Whatever an event does to the baby has been handed to the slot by the time that the event is
// over, or has given way to another tab's save.
tested claim is_on_the_page(@latest)

fn is_on_the_page(baby: SavedBaby) -> Bool {
  baby.profile == play.profile and baby.diary == diary_of(play.game)
}

pub fn latest_game() -> Game {
  // Any other game would overwrite this diary at its first save.
  claim diary_of(result) == @latest.diary

  @latest.diary.replay() else panic("read_saved lets no impossible diary in")
}

pub fn save() {
  // It writes whenever no other tab has saved unseen, and only then.
  claim before write() { last unseen_save returned none }
  claim after unseen_save returned none { write called }

  if unseen_save() is none { return write() }

  // The other tab's baby wins. It's adopted once this event has finished with ours.
  if not is_on_the_page(@latest) { @has_unsaved_play = true }
  @must_give_way = true
}

task give_way {
  run while @must_give_way

  adopt_any_unseen_save()
  @must_give_way = false
}

fn write() {
  @slot.set(SavedBaby {
    profile: play.profile,
    diary: diary_of(play.game),
    saves: @latest.saves + 1,
  })

  @latest = @slot.value
  @has_unsaved_play = @slot.has_failed
  if not @slot.has_failed { @seen_text = Storage.get(:local, save_key) }
}

// What another tab has saved since this one last read or saved, if it has.
fn unseen_save() -> SavedBaby? {
  claim Storage.get.calls.size == 1
  claim every Storage.get(area, key) returned stored {
    area == :local and key == save_key and match stored {
      some(text) if text != @seen_text => result == read_saved(text)
      else => result is none
    }
  }

  text = try Storage.get(:local, save_key)
  if text == @seen_text { none } else { read_saved(text) }
}

fn adopt_heard_save() { adopt(@slot.value) }

// A frozen tab may have missed a save, so this looks at the storage itself.
pub fn adopt_any_unseen_save() {
  if unseen_save() is some(found) { adopt(found) }
}

// Puts what another tab has saved in the place of this tab's baby.
fn adopt(found: SavedBaby) {
  // Play is never dropped without a word, and nothing is said if there was none to drop.
  claim warnings.raised.has(:dropped_play)
    == (old warnings.raised.has(:dropped_play) or old @has_unsaved_play)

  @latest = found
  @seen_text = Storage.get(:local, save_key)
  play.swap_baby(WholeBaby { profile: found.profile, game: latest_game() })
  if play.phase != :newborn { forget_unreadable() }
  if @has_unsaved_play { warnings.raise(:dropped_play) }
  @has_unsaved_play = false
}

pub fn forget_unreadable() { @was_unreadable = false }

// A link's baby has no welcome card to tell of an unreadable save, so it needs a warning. The save
// can also be damaged after the page has loaded, or outlast play that couldn't be saved.
pub fn warn_if_unreadable() {
  is_unreadable = Storage.get(:local, save_key) is some(text) and read_saved(text) is none
  if is_unreadable or @was_unreadable { warnings.raise(:unreadable_save) }
  forget_unreadable()
}
