part of diary

proof fn record_could_be_true(game: Game) {
  claim every made in 0..=game.baby.movements.size {
    pose_after(moves_of(game)[..made]) is not none
  }

  claim pose_after(moves_of(game)) == game.baby.pose()

  prove every made in 0..=game.baby.movements.size {
    pose_after(moves_of(game)[..made]) is not none
  } by {
    record_leads_to(game, made)
  }
}

proof fn record_leads_to(game: Game, made: Int) {
  require 0 <= made <= game.baby.movements.size
  claim pose_after(moves_of(game)[..made])
    == if made == 0 { lying_flat } else { game.baby.movements[made - 1].to() }

  if made > 0 { record_leads_to(game, made - 1) }
}
