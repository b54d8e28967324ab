// What's saved of a game: just the moves, and when each cheer came. Everything else is worked out
// again by playing them back, so a saved book can't disagree with its record.
import json { Json }
import ../baby/body { Move, Movement, Pose, lying_flat }
import ./game { Game }

part proofs/round_trip

// Each cheer is the number of movements that had been made before it.
pub data Diary { moves: List<Move> = [], cheers: List<Int> = [] }
pub Diary is Json

pub fn diary_of(game: Game) -> Diary {
  Diary {
    moves: game.baby.movements.map(movement => movement.move),
    cheers: game.baby.cheers.map(cheer => cheer.after),
  }
}

spec fn moves_of(game: Game) -> [Move] { game.baby.movements.map(movement => movement.move) }
spec fn cheers_of(game: Game) -> [Int] { game.baby.cheers.map(cheer => Int(cheer.after)) }

// Where these moves leave a baby, or none if its body wouldn't allow one of them.
spec fn pose_after(moves: [Move]) -> Pose? {
  move = moves.last() else return lying_flat
  from = try pose_after(moves[..moves.size - 1])
  if from.allows(move) { Movement { from, move }.to() } else { none }
}

spec fn Diary.could_be_true(self) -> Bool {
  (every made in 0..=@moves.size { pose_after(@moves[..made]) is not none })
    and (every after in @cheers { 0 <= after <= @moves.size })
    and every i in 1..@cheers.size { @cheers[i - 1] <= @cheers[i] }
}

// Saving any game and playing it back gives that very game: its likings, charm, credit and notes.
pub proof fn every_game_comes_back(game: Game) {
  claim if diary_of(game).replay() returns replayed { identical(replayed, some(game)) }

  record_could_be_true(game)
}

pub proof fn diary_survives_as_text(diary: Diary) {
  claim json.try_decode<Diary>(json.encode(diary)) == diary
}

// This is far quicker than trying, since it works out no likings.
pub fn Diary.can_be_replayed(self) -> Bool {
  claim result == @could_be_true()

  var pose = lying_flat
  for done, move in @moves {
    invariant pose_after(@moves[..done]) == pose

    if not pose.allows(move) { return false }

    pose = Movement { from: pose, move }.to()
  }

  var made = 0
  for done, after in @cheers {
    invariant made == if done == 0 { 0 } else { @cheers[done - 1] }

    if not made <= after <= @moves.size { return false }
    made = after
  }

  true
}

// Returns none if no baby could have done what the diary says.
pub fn Diary.replay(self) -> Game? {
  claim (result is not none) == @could_be_true()
  claim if result is some(game) { moves_of(game) == @moves and cheers_of(game) == @cheers }

  var game = Game()
  for done, after in @cheers {
    invariant game.baby.movements.size == if done == 0 { 0 } else { @cheers[done - 1] }
    invariant game.baby.movements.size <= @moves.size
    invariant moves_of(game) == @moves[..game.baby.movements.size]
      and cheers_of(game) == @cheers[..done]
    invariant every i in 0..done {
      0 <= @cheers[i] <= @moves.size and (i == 0 or @cheers[i - 1] <= @cheers[i])
    }

    if not game.baby.movements.size <= after <= @moves.size { return none }
    if not make_all(edit game, @moves[game.baby.movements.size..after]) { return none }
    game.cheer()
  }

  if not make_all(edit game, @moves[game.baby.movements.size..]) { return none }
  proof record_could_be_true(game)
  game
}

fn make_all(edit game: Game, moves: [Move]) -> Bool {
  spec before = moves_of(old game)
  claim game.baby.cheers == old game.baby.cheers
  claim if result {
    moves_of(game) == before + moves
  } else {
    any made in 0..=moves.size { pose_after(before + moves[..made]) is none }
  }

  for done, move in moves {
    invariant moves_of(game) == before + moves[..done] and game.baby.cheers == old game.baby.cheers

    proof record_could_be_true(game)
    pose = game.baby.pose()
    if not pose.allows(move) { return false }
    game.make(Movement { from: pose, move })
  }

  true
}
