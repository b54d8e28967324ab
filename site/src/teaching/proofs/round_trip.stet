part of diary

proof fn record_could_be_true(game: Game) {
  claim every made in 0..=game.baby.movements.size {
    pose_after(moves_of(game)[..made]) is not none
  }

  claim pose_after(moves_of(game)) == game.baby.pose()

  prove every made in 0..=game.baby.movements.size {
    pose_after(moves_of(game)[..made]) is not none
  } by {
    record_leads_to(game, made)
  }
}

proof fn record_leads_to(game: Game, made: Int) {
  require 0 <= made <= game.baby.movements.size
  claim pose_after(moves_of(game)[..made])
    == if made == 0 { lying_flat } else { game.baby.movements[made - 1].to() }

  if made > 0 { record_leads_to(game, made - 1) }
}

// Partway through playing back a diary that could be true, the body allows the move that's next.
proof fn next_move_is_allowed(diary: Diary, entries: [Entry], done: Int, game: Game) {
  require diary.could_be_true(), 0 <= done < entries.size
  require tell_of(entries, diary.moves, diary.cheers, diary.choices)
  require tell_of(entries[..done], moves_of(game), cheers_of(game), game.choices)
  claim if entries[done] is :move(move) { game.baby.pose().allows(move) }

  :move(move) = entries[done] else return
  tell_of_their_own_moves(entries, diary.moves, diary.cheers, diary.choices)
  tell_of_their_own_moves(entries[..done], moves_of(game), cheers_of(game), game.choices)
  record_could_be_true(game)
  prove entries == entries[..done] + [entries[done]] + entries[done + 1..]
  prove diary.moves[..moves_of(game).size + 1] == moves_of(game) + [move]
}
