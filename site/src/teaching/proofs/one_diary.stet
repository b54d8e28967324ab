// The working for the proofs that a list of entries is just one diary. None of this runs.
part of entries

pub proof fn tell_of_one_diary(
  entries: [Entry],
  moves: [Move],
  cheers: [Int],
  choices: [Choice],
  other_moves: [Move],
  other_cheers: [Int],
  other_choices: [Choice],
) {
  require tell_of(entries, moves, cheers, choices),
    tell_of(entries, other_moves, other_cheers, other_choices)
  claim moves == other_moves and cheers == other_cheers and choices == other_choices

  entry = entries.last() else return
  (made, heard, chosen) = match entry {
    :move(_) => (1, 0, 0)
    :cheer => (0, 1, 0)
    :choice(_) => (0, 0, 1)
  }

  tell_of_one_diary(
    entries[..entries.size - 1],
    moves[..moves.size - made],
    cheers[..cheers.size - heard],
    choices[..choices.size - chosen],
    other_moves[..other_moves.size - made],
    other_cheers[..other_cheers.size - heard],
    other_choices[..other_choices.size - chosen],
  )
}

pub spec fn moves_in(entries: [Entry]) -> [Move] {
  entries.filter_map(entry => if entry is :move(move) { move } else { none })
}

pub proof fn tell_of_their_own_moves(
  entries: [Entry],
  moves: [Move],
  cheers: [Int],
  choices: [Choice],
) {
  require tell_of(entries, moves, cheers, choices)
  claim moves == moves_in(entries)

  entry = entries.last() else return
  earlier = entries[..entries.size - 1]
  match entry {
    :move(_) => tell_of_their_own_moves(earlier, moves[..moves.size - 1], cheers, choices)
    :cheer => tell_of_their_own_moves(earlier, moves, cheers[..cheers.size - 1], choices)
    :choice(_) => tell_of_their_own_moves(earlier, moves, cheers, choices[..choices.size - 1])
  }
}
