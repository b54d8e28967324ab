import random
import ../baby/body { Move }
import ./knack { likeliest_chain }

// A game in which the baby has made these moves. Each `none` is a cheer.
pub fn played(events: [Move?]) -> Game {
  var game = Game()
  for event in events {
    pose = game.baby.pose()
    match event {
      none => game.cheer()
      some(move) => if pose.allows(move) { game.make(Movement { from: pose, move }) }
    }
  }

  game
}

test "a lucky kick isn't learned, but one that follows good cheers is" {
  expect played([:lift, :straighten]).lesson() == :kick
  expect played([:lift, :straighten, none]).lesson() == :kick

  game = played([:lift, :straighten, none, :flop, :lift, :straighten])
  expect game.milestones == [Milestone { skill: :kick, at: 4 }]
  expect game.lesson() == :flagpole
}

test "a late cheer is noted as a habit, once" {
  game = played([:lift, :straighten, :flop, none, :lift, :straighten, :flop, none])
  expect game.accidents == [Accident { habit: :flop, at: 2 }]
}

test "a little stray credit isn't a habit" {
  expect played([:arm_in, :lift, :straighten, :lift, none]).accidents == []
}

pub type Parent = attentive | late | constant | silent

// Whether the latest movement is the lesson's skill, or a weak link on the way to it.
fn deserves_cheer(game: Game, skill: Skill) -> Bool {
  latest = game.baby.movements.last() else return false
  if skill.is_shown_by(latest) { return game.baby.charm >= 4 }
  game.baby.charm >= 7 and likeliest_chain(game.baby.preferences, skill)
    .any(link => { link.movement == latest and link.chance < 0.8 })
}

// Plays until the toe grab is learned, or for about ten minutes' worth of movements.
pub fn raised_by(parent: Parent, seed: Int) -> Game {
  var game = Game(), dice = random.new(seed), was_deserved = false
  for _ in 0..500 {
    skill = game.lesson() else break
    (pose, preferences) = (game.baby.pose(), game.baby.preferences)
    game.make(preferences.choose(pose, dice.below(preferences.total_weight(pose))))
    is_deserved = parent is :attentive | :late and deserves_cheer(game, skill)
    cheers = match parent {
      :attentive => is_deserved
      :late => was_deserved
      :constant => true
      :silent => false
    }

    if cheers { game.cheer() }
    was_deserved = is_deserved
  }

  game
}

fn graduates(parent: Parent) -> Int {
  List.filled_by(8, seed => raised_by(parent, seed)).count(game => game.lesson() is none)
}

test "well-timed cheers teach the toe grab" {
  set_time_limit(120s)
  expect graduates(:attentive) == 8
}

test "the same cheers, a beat late, teach habits instead" {
  set_time_limit(120s)
  expect graduates(:late) == 0
  expect raised_by(:late, 0).accidents.size >= 3
}

test "constant cheering and silence don't teach it" {
  set_time_limit(120s)
  expect graduates(:constant) == 0
  expect raised_by(:silent, 0).milestones == []
}
