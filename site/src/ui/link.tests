import ../teaching/histories { ada, ada_with, grown, played, rounds, sleepwalk }
import ../teaching/tricks { Trick }

pub fn as_ada(game: Game) -> WholeBaby {
  WholeBaby { profile: Profile { typed_name: "Ada", skin: :deep }, game }
}

pub fn sleepwalking_ada() -> WholeBaby { as_ada(ada_with(:sleepwalker, then: rounds(3))) }

test "any baby comes back from its link as it was" (profile: Profile, history: List<Entry>) {
  for start in [played([:cheer, :move(:lift)]), ada()] {
    guest = WholeBaby { profile, game: played(history, from: start) }
    fragment = fragment_for(guest)
    expect guest_in(fragment) == guest
    expect fragment.bytes.all(byte => byte is 'a'..='z' | 'A'..='Z' | '0'..='9' | '-')
  }
}

// The checksum was worked out with Python's zlib.
test "a link that has been sent goes on meaning what it did" {
  sent = "deep-416461-usuYbuoYosYfusuYbuoYosYfusuYbuoYosYfWGTPSoosYJYibud-2943699113"
  tricks = [Trick.water_skier, :goalpost, :thinker, :pretzel, :sleepwalker]
  history = tricks.map(trick => Entry.choice(trick))
    + sleepwalk
    + [:cheer, :choice(none), :cheer, :move(:arm_in), :move(:bend), :move(:lift), :move(:lower)]
  expect guest_in(sent) == as_ada(played(history, from: ada()))
}

test "a link that's cut short, or has lost or changed a letter, holds no baby" {
  whole = fragment_for(sleepwalking_ada())
  for at in 0..whole.size {
    expect guest_in(whole[..at]) is none and guest_in(whole[..at] + whole[at + 1..]) is none
    for other in ["o", "Y", "T", "1", "-", "é"] {
      changed = whole[..at] + other + whole[at + 1..]
      expect changed == whole or guest_in(changed) is none
    }
  }
}

test "a good checksum doesn't let in what can't be read, or what no baby could have done" {
  expect guest_in(sealed("tan-41-us")) is not none
  for body in [
    "tan-41-uu", "tan-41-", "tan-41-Y", "tan-41-ux", "blue-41-u", "tan-4-u", "tan-ff-u",
  ] {
    expect guest_in(sealed(body)) is none
  }
}

test "a choice before the toe grab counts for nothing, as it does in a save" {
  expect guest_in(sealed("tan-41-uTs"))?.game.goal() == :skill(:kick)
}

test "other text holds no baby" (text: Text) { expect guest_in(text) is none }

test "a long childhood's link fits in a message, with the longest name that can be typed" {
  game = grown(1000, 200, 10)
  expect (game.baby.movements.size, game.baby.cheers.size, game.choices.size) == (1000, 200, 10)
  guest = WholeBaby { profile: Profile { typed_name: "明".repeat(16), skin: :light }, game }
  expect fragment_for(guest).size < 2000 and guest_in(fragment_for(guest)) == guest
}
