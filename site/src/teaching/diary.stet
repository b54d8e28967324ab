// What's saved of a game: just the moves, and when each cheer and each choice came. Everything else
// is worked out again by playing them back, so a saved book can't disagree with its record.
import json { Json }
import ../baby/body { Move, Movement, Pose, lying_flat }
import ./entries {
  Entry, entries_of, tell_of, tell_of_one_diary, moves_in, tell_of_their_own_moves,
}
import ./game { Choice, Game }

part proofs/round_trip

// Each cheer is the number of movements that had been made before it.
pub data Diary { moves: List<Move> = [], cheers: List<Int> = [], choices: List<Choice> = [] }
pub Diary is Json

pub fn diary_of(game: Game) -> Diary {
  Diary {
    moves: game.baby.movements.map(movement => movement.move),
    cheers: game.baby.cheers.map(cheer => cheer.after),
    choices: game.choices,
  }
}

spec fn moves_of(game: Game) -> [Move] { game.baby.movements.map(movement => movement.move) }
spec fn cheers_of(game: Game) -> [Int] { game.baby.cheers.map(cheer => Int(cheer.after)) }

// Where these moves leave a baby, or none if its body wouldn't allow one of them.
spec fn pose_after(moves: [Move]) -> Pose? {
  move = moves.last() else return lying_flat
  from = try pose_after(moves[..moves.size - 1])
  if from.allows(move) { Movement { from, move }.to() } else { none }
}

spec fn Diary.could_be_true(self) -> Bool {
  (every made in 0..=@moves.size { pose_after(@moves[..made]) is not none })
    and (every after in @cheers { 0 <= after <= @moves.size })
    and (every i in 1..@cheers.size { @cheers[i - 1] <= @cheers[i] })
    and (every choice in @choices { @has_a_moment_for(choice) })
    and every i in 1..@choices.size {
      @choices[i - 1].moves <= @choices[i].moves and @choices[i - 1].cheers <= @choices[i].cheers
    }
}

// Whether there was a time when just that many moves and cheers had gone by.
fn Diary.has_a_moment_for(self, choice: Choice) -> Bool {
  choice.cheers <= @cheers.size
    and (@cheers.get(choice.cheers - 1) else 0)
      <= choice.moves
      <= (@cheers.get(choice.cheers) else @moves.size)
}

// Saving any game and playing it back gives that very game: its likings, charm, credit and notes.
pub proof fn every_game_comes_back(game: Game) {
  claim diary_of(game).can_be_replayed()
  claim if diary_of(game).replay() returns replayed { identical(replayed, some(game)) }

  record_could_be_true(game)
}

pub proof fn diary_survives_as_text(diary: Diary) {
  claim json.try_decode<Diary>(json.encode(diary)) == diary
}

// This is far quicker than trying, since it works out no likings.
pub fn Diary.can_be_replayed(self) -> Bool {
  claim result == @could_be_true()

  var pose = lying_flat
  for done, move in @moves {
    invariant pose_after(@moves[..done]) == pose

    if not pose.allows(move) { return false }

    pose = Movement { from: pose, move }.to()
  }

  var made = 0
  for done, after in @cheers {
    invariant made == if done == 0 { 0 } else { @cheers[done - 1] }

    if not made <= after <= @moves.size { return false }
    made = after
  }

  for done, choice in @choices {
    if not @has_a_moment_for(choice) { return false }
    if @choices.get(done - 1) is some(previous)
        and (previous.moves > choice.moves or previous.cheers > choice.cheers) {
      return false
    }
  }

  true
}

// Returns none if no baby could have done what the diary says.
pub fn Diary.replay(self) -> Game? {
  claim (result is not none) == @could_be_true()
  claim if result is some(game) {
    moves_of(game) == @moves and cheers_of(game) == @cheers and game.choices == @choices
  }

  if not @can_be_replayed() { return none }

  entries = entries_of(self)
  var game = Game()
  for done, entry in entries {
    invariant tell_of(entries[..done], moves_of(game), cheers_of(game), game.choices)

    match entry {
      :move(move) => {
        proof next_move_is_allowed(self, entries, done, game)
        pose = game.baby.pose()

        // The first claim rules this out. It would say nothing of a panic here.
        if not pose.allows(move) { return none }
        game.make(Movement { from: pose, move })
      }
      :cheer => game.cheer()
      :choice(trick) => game.choose(trick)
    }
  }

  proof tell_of_one_diary(
    entries,
    @moves,
    @cheers,
    @choices,
    moves_of(game),
    cheers_of(game),
    game.choices,
  )
  game
}
