// What it means for a game to follow from its record. None of this is built into the page.
part of game

// A Game's other fields, without its claims.
data Progress {
  baby: Baby,
  milestones: List<Milestone> = [],
  accidents: List<Accident> = [],
  trick: Trick? = none,
  feats: List<Feat> = [],
}

spec fn follows_from_record(choices: [Choice], progress: Progress) -> Bool {
  moves = progress.baby.movements.map(movement => movement.move)
  cheers = progress.baby.cheers.map(cheer => Int(cheer.after))
  played_back(moves, cheers, choices) is some(replayed) and identical(replayed, progress)
}

// Takes off whichever came last, a choice, a cheer or a move, and plays it after all the rest.
spec fn played_back(moves: [Move], cheers: [Int], choices: [Choice]) -> Progress? {
  decreases moves.size + cheers.size + choices.size

  if choices.last() is some(choice)
      and choice.moves == moves.size
      and choice.cheers == cheers.size {
    return then_chosen(try played_back(moves, cheers, choices[..choices.size - 1]), choice.trick)
  }

  if cheers.last() == moves.size {
    return then_cheered(try played_back(moves, cheers[..cheers.size - 1], choices))
  }

  move = moves.last() else return newborn()
  then_moved(try played_back(moves[..moves.size - 1], cheers, choices), move)
}

// These run the game's own code. Their results are optional since, to a proof, a call that doesn't
// return gives none.
fn newborn() -> Progress? { Progress { baby: Baby() } }

fn then_moved(take progress: Progress, move: Move) -> Progress? {
  pose = progress.baby.pose()
  if not pose.allows(move) { return none }
  watch_movement(
    edit progress.baby,
    edit progress.milestones,
    edit progress.feats,
    progress.trick,
    Movement { from: pose, move },
  )
  progress
}

fn then_cheered(take progress: Progress) -> Progress? {
  watch_cheer(edit progress.baby, edit progress.accidents, progress.trick)
  progress
}

fn then_chosen(take progress: Progress, trick: Trick?) -> Progress? {
  progress.trick = if_on_offer(trick, progress.milestones)
  progress
}
