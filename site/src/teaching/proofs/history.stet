// What it means for a game to follow from its record. None of this is built into the page.
part of game

// A Game's fields, without its claims.
data Progress { baby: Baby, milestones: List<Milestone> = [], accidents: List<Accident> = [] }

spec fn follows_from_record(
  baby: Baby,
  milestones: List<Milestone>,
  accidents: List<Accident>,
) -> Bool {
  moves = baby.movements.map(movement => movement.move)
  cheers = baby.cheers.map(cheer => Int(cheer.after))
  played_back(moves, cheers) is some(progress)
    and identical(progress, Progress { baby, milestones, accidents })
}

// Takes off whichever came last, a cheer or a move, and plays it after all the rest.
spec fn played_back(moves: [Move], cheers: [Int]) -> Progress? {
  decreases moves.size + cheers.size

  if cheers.last() == moves.size {
    return then_cheered(try played_back(moves, cheers[..cheers.size - 1]))
  }

  move = moves.last() else return newborn()
  then_moved(try played_back(moves[..moves.size - 1], cheers), move)
}

// These run the game's own code. Their results are optional since, to a proof, a call that doesn't
// return gives none.
fn newborn() -> Progress? { Progress { baby: Baby() } }

fn then_moved(take progress: Progress, move: Move) -> Progress? {
  pose = progress.baby.pose()
  if not pose.allows(move) { return none }
  watch_movement(edit progress.baby, edit progress.milestones, Movement { from: pose, move })
  progress
}

fn then_cheered(take progress: Progress) -> Progress? {
  watch_cheer(edit progress.baby, edit progress.accidents)
  progress
}
