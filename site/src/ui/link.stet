// A baby, written out as the part of a link that comes after the "#". That's its skin, its name in
// hex, a letter for each entry in its diary, and a checksum of all those, with dashes between them.
// No messenger should escape any of that, or take its end for punctuation.
import codec
import crc
import ../teaching/diary { diary_of }
import ../teaching/entries { Entry, diary_from, entries_of }
import ../teaching/game { Game }
import ./profile { Profile, Skin }

// A baby who's on its way to another browser.
pub data Guest { profile: Profile, game: Game }

// Links that have been sent rely on these letters.
const letters: List<(u8, Entry)> = [
  ('o', :move(:arm_out)),
  ('i', :move(:arm_in)),
  ('u', :move(:lift)),
  ('d', :move(:lower)),
  ('b', :move(:bend)),
  ('s', :move(:straighten)),
  ('f', :move(:flop)),
  ('Y', :cheer),
  ('J', :choice(none)),
  ('S', :choice(:sleepwalker)),
  ('W', :choice(:water_skier)),
  ('G', :choice(:goalpost)),
  ('T', :choice(:thinker)),
  ('P', :choice(:pretzel)),
]

fn letter_for(entry: Entry) -> u8 {
  letters.first_where(pair => pair.1 == entry)?.0 else panic("every entry has a letter")
}

fn entry_for(letter: u8) -> Entry? { letters.first_where(pair => pair.0 == letter)?.1 }

pub fn fragment_for(guest: Guest) -> Text {
  var story = ""
  for entry in entries_of(diary_of(guest.game)) { story.push(letter_for(entry)) }

  sealed("{guest.profile.skin.name}-{codec.hex(guest.profile.typed_name)}-{story}")
}

fn sealed(body: Str) -> Text { "{body}-{crc.crc32(0, body)}" }

// Returns none unless the fragment holds a whole baby.
pub fn guest_in(fragment: Str) -> Guest? {
  [skin, name, story, _] = fragment.split('-').list() else return none
  if fragment != sealed("{skin}-{name}-{story}") { return none }

  typed_name = try (try codec.from_hex(name)).utf8()
  profile = Profile { typed_name, skin: try Skin.from_name(skin) }
  var entries = List<Entry>()
  for letter in story.bytes { entries.push(try entry_for(letter)) }

  game = try diary_from(entries).replay()
  if game.baby.movements.is_empty() { none } else { Guest { profile, game } }
}
