// What the baby's preferences add up to: its chance of a goal, and its likeliest way there.
import ../baby/body { Movement, all_poses, lying_flat }
import ../baby/preferences { Preferences }
import ./goals { Goal }

// One movement, and the chance that the baby picks it when it's in that pose.
pub data Step { movement: Movement, chance: F64 }

// A step that isn't steady is worth a cheer of its own.
pub fn Step.is_steady(self) -> Bool { @chance >= 0.8 }

// The steps that lead out of each pose, by the pose's index.
fn steps_by_pose(preferences: Preferences) -> List<List<Step>> {
  all_poses().map(pose => {
    pose.movements().map(movement => Step { movement, chance: preferences.chance(movement) })
  })
}

// The chance that the baby, starting from lying flat, shows the goal within the movements that the
// goal allows, if its preferences stay as they are.
pub fn knack(preferences: Preferences, goal: Goal) -> F64 {
  choices = steps_by_pose(preferences)

  // Each round allows one more movement, from every pose.
  var odds = List.filled(choices.size, 0.0)
  for _ in 0..goal.within() {
    odds = choices.map(steps => steps.sum(step => {
      step.chance
        * if goal.is_shown_by(step.movement) { 1.0 } else { odds[step.movement.to().index()] }
    }))
  }

  odds[lying_flat.index()]
}

type Way { steps: List<Step> = [], chance: F64 = 0.0 }

// The likeliest run of movements that starts from lying flat and ends by showing the goal.
pub fn likeliest_way(preferences: Preferences, goal: Goal) -> List<Step> {
  choices = steps_by_pose(preferences)
  var ways = List.filled(choices.size, Way {})
  for _ in 0..goal.within() { ways = choices.map(steps => best_way_by(steps, ways, goal)) }

  ways[lying_flat.index()].steps
}

// The best way to begin with one of these steps, given the best way onward from each pose.
fn best_way_by(steps: [Step], onward: [Way], goal: Goal) -> Way {
  var best = Way {}
  for step in steps {
    rest = if goal.is_shown_by(step.movement) {
      Way { chance: 1.0 }
    } else {
      onward[step.movement.to().index()]
    }

    chance = step.chance * rest.chance
    if chance > best.chance { best = Way { steps: [step] + rest.steps, chance } }
  }

  best
}

// Rounded down, so that the page never shows a mark as reached before it is.
pub fn percent(chance: F64) -> Int { (chance * 100.0).floor().to_int_clamped(0, 100) }
