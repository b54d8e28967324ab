// Simulated parents, who show that the game can be won, and only by good timing.
import random
import ./game { Game }
import ./goals { Goal }
import ./habits { habit_of }
import ./histories { played }
import ./knack { likeliest_way }
import ./tricks { Trick }

pub type Parent = attentive | late | constant | silent

// Whether the latest movement is the goal, or an unsteady step on the way to it.
fn deserves_cheer(game: Game, goal: Goal) -> Bool {
  latest = game.baby.movements.last() else return false
  if goal.is_shown_by(latest) { return game.baby.charm >= 4 }
  game.baby.charm >= 7 and likeliest_way(game.baby.preferences, goal)
    .any(step => { step.movement == latest and step.chance < 0.8 })
}

// A game of ten minutes at most.
pub fn raised_by(parent: Parent, seed: Int) -> Game { carry_on(Game(), parent, seed, 500) }

pub fn taught(game: Game, trick: Trick, seed: Int) -> Game {
  carry_on(played([:choice(trick)], from: game), :attentive, seed, 600)
}

// Plays until the toe grab is learned, or the trick if one is chosen, or the movements run out.
fn carry_on(take game: Game, parent: Parent, seed: Int, movements: Int) -> Game {
  var dice = random.new(seed), was_deserved = false
  for _ in 0..movements {
    goal = game.goal()
    if game.has_learned(goal) { break }
    (pose, preferences) = (game.baby.pose(), game.baby.preferences)
    game.make(preferences.choose(pose, dice.below(preferences.total_weight(pose))))
    is_deserved = parent is :attentive | :late and deserves_cheer(game, goal)
    cheers = match parent {
      :attentive => is_deserved
      :late => was_deserved
      :constant => true
      :silent => false
    }

    if cheers { game.cheer() }
    was_deserved = is_deserved
  }

  game
}

fn class_of(parent: Parent) -> List<Game> { List.filled_by(24, seed => raised_by(parent, seed)) }
fn graduates(games: [Game]) -> Int { games.count(game => game.lesson() is none) }

// The percentage of cheers that gave the most to a movement that leads away from the toes.
fn misplaced(games: [Game]) -> Int {
  wrong = games.sum(game => game.baby.cheers.count(cheer => {
    habit_of(game.baby.movements[cheer.after - 1]) is not none
  }))

  100 * wrong / games.sum(game => game.baby.cheers.size)
}

test "well-timed cheers teach the toe grab, and the same cheers a beat late mostly miss" {
  set_time_limit(120s)
  (on_time, late) = (class_of(:attentive), class_of(:late))
  expect graduates(on_time) >= 20 and graduates(late) <= 6
  expect misplaced(on_time) < 20 and misplaced(late) > 50
}

test "constant cheering and silence don't teach it" {
  set_time_limit(120s)
  expect graduates(class_of(:constant)) == 0
  expect class_of(:silent).all(game => game.milestones.is_empty())
}

test "a baby who has been badly taught can still learn everything" {
  set_time_limit(120s)
  for seed, game in class_of(each(Parent.late, :constant)) {
    expect carry_on(game, :attentive, seed, 2000).lesson() is none
  }
}

test "the same cheering goes on to teach each trick" {
  set_time_limit(300s)
  pupils = class_of(:attentive)
  for trick in Trick.all {
    var learned = 0
    for seed, game in pupils {
      if taught(game, trick, seed).has_learned(:trick(trick)) { learned += 1 }
    }

    expect learned >= 20
  }
}
