// What's saved of a game: just the moves, and when each cheer came. Everything else is worked out
// again by playing them back, so a saved book can't disagree with its record.
import json { Json }
import ../baby/body { Move, Movement }
import ./game { Game }

// Each cheer is the number of movements that had been made before it.
pub data Diary { moves: List<Move> = [], cheers: List<Int> = [] }
pub Diary is Json

pub fn diary_of(game: Game) -> Diary {
  Diary {
    moves: game.baby.movements.map(movement => movement.move),
    cheers: game.baby.cheers.map(cheer => cheer.after),
  }
}

// Returns none if no baby could have done what the diary says.
pub fn Diary.replay(self) -> Game? {
  var game = Game()
  for after in @cheers {
    if not game.baby.movements.size <= after <= @moves.size { return none }
    if not make_all(edit game, @moves[game.baby.movements.size..after]) { return none }
    game.cheer()
  }

  if make_all(edit game, @moves[game.baby.movements.size..]) { game } else { none }
}

fn make_all(edit game: Game, moves: [Move]) -> Bool {
  for move in moves {
    pose = game.baby.pose()
    if not pose.allows(move) { return false }
    game.make(Movement { from: pose, move })
  }

  true
}
