// A diary as one list of all that happened, in the order that it came.
import ../baby/body { Move }
import ./diary { Diary }
import ./game { Choice }
import ./tricks { Trick }

part proofs/one_diary

pub type Entry = move(Move) | cheer | choice(Trick?)

// Whether the entries are just these moves, cheers and choices, each at its moment.
pub spec fn tell_of(entries: [Entry], moves: [Move], cheers: [Int], choices: [Choice]) -> Bool {
  entry = entries.last() else return moves.is_empty() and cheers.is_empty() and choices.is_empty()
  earlier = entries[..entries.size - 1]
  match entry {
    :move(move) =>
      moves.last() == move and tell_of(earlier, moves[..moves.size - 1], cheers, choices)
    :cheer =>
      cheers.last() == moves.size and tell_of(earlier, moves, cheers[..cheers.size - 1], choices)
    :choice(trick) => choices.last() is some(choice)
      and choice.moves == moves.size
      and choice.cheers == cheers.size
      and choice.trick == trick
      and tell_of(earlier, moves, cheers, choices[..choices.size - 1])
  }
}

pub proof fn diary_survives_as_entries(diary: Diary) {
  require diary.can_be_replayed()
  claim if entries_of(diary) returns entries and diary_from(entries) returns again {
    again == diary
  }

  if entries_of(diary) returns entries and diary_from(entries) returns again {
    tell_of_one_diary(
      entries, diary.moves, diary.cheers, diary.choices, again.moves, again.cheers, again.choices,
    )
  }
}

pub fn entries_of(diary: Diary) -> List<Entry> {
  claim if diary.can_be_replayed() { tell_of(result, diary.moves, diary.cheers, diary.choices) }

  var entries = List<Entry>(), made = 0, heard = 0, chosen = 0
  loop {
    invariant 0 <= made <= diary.moves.size
      and 0 <= heard <= diary.cheers.size
      and 0 <= chosen <= diary.choices.size
    invariant tell_of(entries, diary.moves[..made], diary.cheers[..heard], diary.choices[..chosen])

    // In a diary that could be true, no cheer or choice is ever passed by.
    invariant if diary.can_be_replayed() and diary.cheers.get(heard) is some(after) {
      made <= after
    }

    invariant if diary.can_be_replayed() and diary.choices.get(chosen) is some(next) {
      made <= next.moves and heard <= next.cheers
    }

    if diary.choices.get(chosen) is some(choice)
        and choice.moves == made
        and choice.cheers == heard {
      entries.push(:choice(choice.trick))
      chosen += 1
    } else if diary.cheers.get(heard) == made {
      entries.push(:cheer)
      heard += 1
    } else if diary.moves.get(made) is some(move) {
      entries.push(:move(move))
      made += 1
    } else {
      return entries
    }
  }
}

pub fn diary_from(entries: [Entry]) -> Diary {
  claim tell_of(entries, result.moves, result.cheers, result.choices)

  var diary = Diary {}
  for done, entry in entries {
    invariant tell_of(entries[..done], diary.moves, diary.cheers, diary.choices)

    match entry {
      :move(move) => diary.moves.push(move)
      :cheer => diary.cheers.push(diary.moves.size)
      :choice(trick) =>
        diary.choices.push(Choice { moves: diary.moves.size, cheers: diary.cheers.size, trick })
    }
  }

  diary
}
