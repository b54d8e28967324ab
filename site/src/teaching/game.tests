import random
import ../baby/body { Move, to_the_toes }
import ./entries { Entry }
import ./knack { likeliest_chain }

// The game after this history, less any move that the body doesn't allow.
pub fn played(history: [Entry], take from: Game = Game()) -> Game {
  var game = from
  for entry in history {
    pose = game.baby.pose()
    match entry {
      :move(move) => if pose.allows(move) { game.make(Movement { from: pose, move }) }
      :cheer => game.cheer()
      :choice(trick) => game.choose(trick)
    }
  }

  game
}

pub fn moving(moves: [Move]) -> List<Entry> { moves.map(move => Entry.move(move)) }

pub const kick = moving([:lift, :straighten])
pub const cheered_kick = kick + [Entry.cheer]
pub const sleepwalk = moving([:arm_out, :arm_out, :straighten])

test "a lucky kick isn't learned, but one that follows good cheers is" {
  expect played(kick).lesson() == :kick
  expect played(cheered_kick).lesson() == :kick

  game = played(cheered_kick + [:move(:flop)] + kick)
  expect game.milestones == [Milestone { skill: :kick, at: 4 }]
  expect game.lesson() == :flagpole
}

test "a late cheer is noted as a habit, once" {
  late = kick + [:move(:flop), :cheer]
  game = played(late + late)
  expect game.accidents == [Accident { habit: :flop, at: 2 }]
}

test "a little stray credit isn't a habit" {
  expect played(moving([:arm_in, :lift, :straighten, :lift]) + [:cheer]).accidents == []
}

// Ada goes to the toes and flops, three times over, and learns the toe grab on wriggle 26.
pub fn ada(wriggles: Int = 27) -> Game {
  var game = Game()
  for at in 0..wriggles {
    game.make(Movement { from: game.baby.pose(), move: to_the_toes.get(at % 9) else :flop })
    if at % 9 is 2 | 5 | 7 { game.cheer() }
  }

  game
}

pub fn ada_with(trick: Trick?, then: [Entry] = []) -> Game {
  played([Entry.choice(trick)] + then, from: ada())
}

pub fn rounds(count: Int) -> List<Entry> {
  var history = List<Entry>()
  for _ in 0..count {
    history += sleepwalk + [Entry.cheer] + moving([:bend, :lift, :flop])
  }

  history
}

fn knack_now(game: Game) -> Int { percent(knack(game.baby.preferences, game.goal())) }

test "each trick has its own knack, and none can be chosen before the toe grab" {
  expect ada().milestones.last() == Milestone { skill: :grab, at: 25 }
  expect Trick.all.map(trick => knack_now(ada_with(trick))) == [7, 9, 18, 3, 1]
  expect knack_now(ada_with(none)) == 94
  expect played([:choice(:thinker), :move(:straighten)], from: ada(wriggles: 25)).goal()
    == :skill(:grab)
}

test "a trick is learned once, by the first movement that shows it with the knack" {
  expect [0, 1, 2].map(count => knack_now(ada_with(:sleepwalker, then: rounds(count))))
    == [7, 35, 75]
  expect ada_with(:sleepwalker, then: rounds(2)).feats == []

  game = ada_with(:sleepwalker, then: rounds(each(3, 5)))
  expect game.feats == [Feat { trick: :sleepwalker, at: 41 }] and game.trick == :sleepwalker
}

test "a trick is learned only if it's chosen as the movement lands" {
  (toes, trick) = ([Entry.choice(none)], [Entry.choice(:sleepwalker)])
  ready = ada_with(none, then: rounds(3) + moving([:arm_out, :arm_out]))
  expect played(moving([:straighten]) + trick, from: ready).feats == []
  expect played(trick[..] + toes + moving([:straighten]), from: ready).feats == []
  expect played(trick + moving([:straighten]) + toes, from: ready).feats
    == [Feat { trick: :sleepwalker, at: 47 }]
}

test "a cheer notes no habit for a movement that's closer to the trick chosen at that cheer" {
  (flop, plank) = (Accident { habit: :flop, at: 26 }, Accident { habit: :plank, at: 29 })
  game = ada_with(:sleepwalker, then: sleepwalk + [Entry.cheer])
  expect game.accidents == [flop]
  expect played([:choice(none)], from: game).accidents == [flop]
  expect played([:choice(none), :cheer, :choice(:sleepwalker)], from: game).accidents
    == [flop, plank]
  expect played([:choice(:thinker), :cheer], from: game).accidents == [flop, plank]
}

test "the baby is the same whatever is chosen, and whenever" (history: List<Entry>) {
  unchosen = history.filter(entry => entry is not :choice(_))
  expect played(history, from: ada()).baby == played(unchosen, from: ada()).baby
}

pub type Parent = attentive | late | constant | silent

// Whether the latest movement is the goal, or a weak link on the way to it.
fn deserves_cheer(game: Game, goal: Goal) -> Bool {
  latest = game.baby.movements.last() else return false
  if goal.is_shown_by(latest) { return game.baby.charm >= 4 }
  game.baby.charm >= 7 and likeliest_chain(game.baby.preferences, goal)
    .any(link => { link.movement == latest and link.chance < 0.8 })
}

// A game of ten minutes at most.
pub fn raised_by(parent: Parent, seed: Int) -> Game { carry_on(Game(), parent, seed, 500) }

pub fn taught(game: Game, trick: Trick, seed: Int) -> Game {
  carry_on(played([:choice(trick)], from: game), :attentive, seed, 600)
}

// Plays until the toe grab is learned, or the trick if one is chosen, or the movements run out.
fn carry_on(take game: Game, parent: Parent, seed: Int, movements: Int) -> Game {
  var dice = random.new(seed), was_deserved = false
  for _ in 0..movements {
    goal = game.goal()
    if game.has_learned(goal) { break }
    (pose, preferences) = (game.baby.pose(), game.baby.preferences)
    game.make(preferences.choose(pose, dice.below(preferences.total_weight(pose))))
    is_deserved = parent is :attentive | :late and deserves_cheer(game, goal)
    cheers = match parent {
      :attentive => is_deserved
      :late => was_deserved
      :constant => true
      :silent => false
    }

    if cheers { game.cheer() }
    was_deserved = is_deserved
  }

  game
}

fn class_of(parent: Parent) -> List<Game> { List.filled_by(24, seed => raised_by(parent, seed)) }
fn graduates(games: [Game]) -> Int { games.count(game => game.lesson() is none) }

// The percentage of cheers that gave the most to a movement that leads away from the toes.
fn misplaced(games: [Game]) -> Int {
  wrong = games.sum(game => game.baby.cheers.count(cheer => {
    habit_of(game.baby.movements[cheer.after - 1]) is not none
  }))

  100 * wrong / games.sum(game => game.baby.cheers.size)
}

test "well-timed cheers teach the toe grab, and the same cheers a beat late mostly miss" {
  set_time_limit(120s)
  (on_time, late) = (class_of(:attentive), class_of(:late))
  expect graduates(on_time) >= 20 and graduates(late) <= 6
  expect misplaced(on_time) < 20 and misplaced(late) > 50
}

test "constant cheering and silence don't teach it" {
  set_time_limit(120s)
  expect graduates(class_of(:constant)) == 0
  expect class_of(:silent).all(game => game.milestones.is_empty())
}

test "a baby who has been badly taught can still learn everything" {
  set_time_limit(120s)
  for seed, game in class_of(each(Parent.late, :constant)) {
    expect carry_on(game, :attentive, seed, 2000).lesson() is none
  }
}

test "the same cheering goes on to teach each trick" {
  set_time_limit(300s)
  pupils = class_of(:attentive)
  for trick in Trick.all {
    var learned = 0
    for seed, game in pupils {
      if taught(game, trick, seed).has_learned(:trick(trick)) { learned += 1 }
    }

    expect learned >= 20
  }
}

test "cheering the same circle over and over doesn't trap the baby in it" {
  var history = moving([:arm_out])
  for _ in 0..100 { history += cheered_kick + moving([:lower, :bend]) }

  baby = played(history).baby
  lower = baby.movements[baby.movements.size - 2]
  expect baby.preferences.chance(lower) < 0.6
}
