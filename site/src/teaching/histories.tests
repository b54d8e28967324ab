// Games for tests to start from. A history is a list of entries, as it is in a link.
import random
import ../baby/body { Move, Movement, to_the_toes }
import ./entries { Entry }
import ./game { Game }
import ./tricks { Trick }

// The game after this history, less any move that the body doesn't allow.
pub fn played(history: [Entry], take from: Game = Game()) -> Game {
  var game = from
  for entry in history {
    pose = game.baby.pose()
    match entry {
      :move(move) => if pose.allows(move) { game.make(Movement { from: pose, move }) }
      :cheer => game.cheer()
      :choice(trick) => game.choose(trick)
    }
  }

  game
}

pub fn moving(moves: [Move]) -> List<Entry> { moves.map(move => Entry.move(move)) }

pub const kick = moving([:lift, :straighten])
pub const cheered_kick = kick + [Entry.cheer]
pub const sleepwalk = moving([:arm_out, :arm_out, :straighten])

// Ada goes to the toes and flops, three times over, and learns the toe grab on wriggle 26.
pub fn ada(wriggles: Int = 27) -> Game {
  var game = Game()
  for at in 0..wriggles {
    game.make(Movement { from: game.baby.pose(), move: to_the_toes.get(at % 9) else :flop })
    if at % 9 is 2 | 5 | 7 { game.cheer() }
  }

  game
}

pub fn ada_with(trick: Trick?, then: [Entry] = []) -> Game {
  played([Entry.choice(trick)] + then, from: ada())
}

// In each round, a sleepwalk is cheered and the baby goes back to lying flat.
pub fn rounds(count: Int) -> List<Entry> {
  var history = List<Entry>()
  for _ in 0..count {
    history += sleepwalk + [Entry.cheer] + moving([:bend, :lift, :flop])
  }

  history
}

// Ada goes on at random, up to these totals.
pub fn grown(wriggles: Int, cheers: Int, choices: Int) -> Game {
  var game = ada(), dice = random.new(1)
  for made in 28..=wriggles {
    movements = game.baby.pose().movements()
    game.make(movements[dice.below(movements.size)])
    if game.baby.cheers.size < made * cheers / wriggles { game.cheer() }
    if game.choices.size < made * choices / wriggles { game.choose(Trick.all.get(dice.below(6))) }
  }

  game
}
