// A baby, written out as the part of a link that comes after the "#". That's its skin, its name in
// hex, a letter for each entry in its diary, and a checksum of all those, with dashes between them.
// No messenger should escape any of that, or take its end for punctuation.
import codec
import crc
import ../teaching/diary { diary_of }
import ../teaching/entries { Entry, diary_from, entries_of }
import ../teaching/game { Game }
import ./profile { Profile, Skin }
import ./whole_baby { WholeBaby }

part proofs/link_text

// Links that have been sent rely on these letters.
const letters: List<(Ascii, Entry)> = [
  ('o', :move(:arm_out)),
  ('i', :move(:arm_in)),
  ('u', :move(:lift)),
  ('d', :move(:lower)),
  ('b', :move(:bend)),
  ('s', :move(:straighten)),
  ('f', :move(:flop)),
  ('Y', :cheer),
  ('J', :choice(none)),
  ('S', :choice(:sleepwalker)),
  ('W', :choice(:water_skier)),
  ('G', :choice(:goalpost)),
  ('T', :choice(:thinker)),
  ('P', :choice(:pretzel)),
]

fn letter_for(entry: Entry) -> Ascii {
  letters.first_where(pair => pair.1 == entry)?.0 else panic("every entry has a letter")
}

fn entry_for(letter: u8) -> Entry? { letters.first_where(pair => pair.0 == letter)?.1 }

pub fn fragment_for(guest: WholeBaby) -> Text {
  claim if entries_of(diary_of(guest.game)) returns told {
    result == written(
      guest.profile.skin.name,
      codec.hex_of(guest.profile.typed_name),
      told.map(letter_for),
    )
  }

  story = entries_of(diary_of(guest.game)).map(letter_for)
  sealed("{guest.profile.skin.name}-{codec.hex(guest.profile.typed_name)}-{story.as_str()}")
}

fn sealed(body: Str) -> Text { "{body}-{crc.crc32(0, body)}" }

// Returns none unless the fragment holds a whole baby.
pub fn guest_in(fragment: Str) -> WholeBaby? {
  claim if result is not none {
    fragment.parts('-') is [skin, name, story, _] and fragment == written(skin, name, story)
  }

  [skin, name, story, _] = fragment.split('-').list() else return none
  if fragment != sealed("{skin}-{name}-{story}") { return none }

  typed_name = try (try codec.from_hex(name)).utf8()
  profile = Profile { typed_name, skin: try Skin.from_name(skin) }
  entries = story.bytes.filter_map(entry_for)
  if entries.size != story.size { return none }

  game = try diary_from(entries).replay()
  if game.baby.movements.is_empty() { none } else { WholeBaby { profile, game } }
}

// The baby that a link brings is the one that was copied, in its name, its skin and all of its
// game.
pub proof fn every_guest_arrives(guest: WholeBaby) {
  require not guest.game.baby.movements.is_empty()
  claim if fragment_for(guest) returns fragment and guest_in(fragment) returns arrived {
    identical(arrived, some(guest))
  }

  diary.every_game_comes_back(guest.game)
  entries.diary_survives_as_entries(diary_of(guest.game))
  if entries_of(diary_of(guest.game)) returns told {
    story = told.map(letter_for)
    letters_read_back(told)
    fields_have_no_dash(guest.profile, told)
    written_splits(guest.profile.skin.name, codec.hex_of(guest.profile.typed_name), story)
  }
}

// A link that's cut short never passes for a younger baby, or any other.
pub proof fn no_part_will_do(guest: WholeBaby, part: Str) {
  claim if fragment_for(guest) returns whole
      and part.size < whole.size
      and whole.starts_with(part)
      and guest_in(part) returns arrived {
    arrived is none
  }

  if entries_of(diary_of(guest.game)) returns told and part.parts('-') is [skin, name, story, _] {
    fields_have_no_dash(guest.profile, told)
    only_the_whole_is_written(
      guest.profile.skin.name,
      codec.hex_of(guest.profile.typed_name),
      told.map(letter_for),
      skin,
      name,
      story,
    )
  }
}
