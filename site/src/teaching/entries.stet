// A diary as one list of all that happened, in the order that it came.
import ../baby/body { Move }
import ./diary { Diary }
import ./game { Choice }
import ./tricks { Trick }

pub type Entry = move(Move) | cheer | choice(Trick?)

pub fn entries_of(diary: Diary) -> List<Entry> {
  var entries = List<Entry>(), made = 0, heard = 0, chosen = 0
  loop {
    if diary.choices.get(chosen) is some(choice)
        and choice.moves == made
        and choice.cheers == heard {
      entries.push(:choice(choice.trick))
      chosen += 1
    } else if diary.cheers.get(heard) == made {
      entries.push(:cheer)
      heard += 1
    } else if diary.moves.get(made) is some(move) {
      entries.push(:move(move))
      made += 1
    } else {
      return entries
    }
  }
}

pub fn diary_from(entries: [Entry]) -> Diary {
  var diary = Diary {}
  for entry in entries {
    match entry {
      :move(move) => diary.moves.push(move)
      :cheer => diary.cheers.push(diary.moves.size)
      :choice(trick) =>
        diary.choices.push(Choice { moves: diary.moves.size, cheers: diary.cheers.size, trick })
    }
  }

  diary
}
