import random
import ../baby/body { Move }
import ./knack { likeliest_chain }

// A game in which the baby has made these moves. Each `none` is a cheer.
pub fn played(events: [Move?]) -> Game {
  var game = Game()
  for event in events {
    pose = game.baby.pose()
    match event {
      none => game.cheer()
      some(move) => if pose.allows(move) { game.make(Movement { from: pose, move }) }
    }
  }

  game
}

test "a lucky kick isn't learned, but one that follows good cheers is" {
  expect played([:lift, :straighten]).lesson() == :kick
  expect played([:lift, :straighten, none]).lesson() == :kick

  game = played([:lift, :straighten, none, :flop, :lift, :straighten])
  expect game.milestones == [Milestone { skill: :kick, at: 4 }]
  expect game.lesson() == :flagpole
}

test "a late cheer is noted as a habit, once" {
  game = played([:lift, :straighten, :flop, none, :lift, :straighten, :flop, none])
  expect game.accidents == [Accident { habit: :flop, at: 2 }]
}

test "a little stray credit isn't a habit" {
  expect played([:arm_in, :lift, :straighten, :lift, none]).accidents == []
}

pub type Parent = attentive | late | constant | silent

// Whether the latest movement is the goal, or a weak link on the way to it.
fn deserves_cheer(game: Game, goal: Goal) -> Bool {
  latest = game.baby.movements.last() else return false
  if goal.is_shown_by(latest) { return game.baby.charm >= 4 }
  game.baby.charm >= 7 and likeliest_chain(game.baby.preferences, goal)
    .any(link => { link.movement == latest and link.chance < 0.8 })
}

// A game of ten minutes at most.
pub fn raised_by(parent: Parent, seed: Int) -> Game { carry_on(Game(), parent, seed, 500) }

// Plays until the toe grab is learned, or the movements run out.
fn carry_on(take game: Game, parent: Parent, seed: Int, movements: Int) -> Game {
  var dice = random.new(seed), was_deserved = false
  for _ in 0..movements {
    if game.lesson() is none { break }
    goal = game.goal()
    (pose, preferences) = (game.baby.pose(), game.baby.preferences)
    game.make(preferences.choose(pose, dice.below(preferences.total_weight(pose))))
    is_deserved = parent is :attentive | :late and deserves_cheer(game, goal)
    cheers = match parent {
      :attentive => is_deserved
      :late => was_deserved
      :constant => true
      :silent => false
    }

    if cheers { game.cheer() }
    was_deserved = is_deserved
  }

  game
}

fn class_of(parent: Parent) -> List<Game> { List.filled_by(24, seed => raised_by(parent, seed)) }
fn graduates(games: [Game]) -> Int { games.count(game => game.lesson() is none) }

// The percentage of cheers that gave the most to a movement that leads away from the toes.
fn misplaced(games: [Game]) -> Int {
  wrong = games.sum(game => game.baby.cheers.count(cheer => {
    habit_of(game.baby.movements[cheer.after - 1]) is not none
  }))

  100 * wrong / games.sum(game => game.baby.cheers.size)
}

test "well-timed cheers teach the toe grab, and the same cheers a beat late mostly miss" {
  set_time_limit(120s)
  (on_time, late) = (class_of(:attentive), class_of(:late))
  expect graduates(on_time) >= 20 and graduates(late) <= 6
  expect misplaced(on_time) < 20 and misplaced(late) > 50
}

test "constant cheering and silence don't teach it" {
  set_time_limit(120s)
  expect graduates(class_of(:constant)) == 0
  expect class_of(:silent).all(game => game.milestones.is_empty())
}

test "a baby who has been badly taught can still learn everything" {
  set_time_limit(120s)
  for seed, game in class_of(each(Parent.late, :constant)) {
    expect carry_on(game, :attentive, seed, 2000).lesson() is none
  }
}

test "cheering the same circle over and over doesn't trap the baby in it" {
  var events: List<Move?> = [:arm_out]
  for _ in 0..100 { events += [:lift, :straighten, none, :lower, :bend] }

  baby = played(events).baby
  lower = baby.movements[baby.movements.size - 2]
  expect baby.preferences.chance(lower) < 0.6
}
