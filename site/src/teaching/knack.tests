import ../baby/body { Move, Pose, from_flat, to_the_toes }
import ./entries { Entry }
import ./histories { played }

// Follows every possible run of movements, one at a time.
fn slow_knack(preferences: Preferences, goal: Goal, pose: Pose, movements_left: Int) -> F64 {
  if movements_left == 0 { return 0.0 }
  pose.movements().sum(movement => {
    rest = if goal.is_shown_by(movement) {
      1.0
    } else {
      slow_knack(preferences, goal, movement.to(), movements_left - 1)
    }

    preferences.chance(movement) * rest
  })
}

test "the knack is the sum over every way that it could go" (history: List<Entry>) {
  preferences = played(history).baby.preferences
  expect (
    knack(preferences, :skill(:kick)) - slow_knack(preferences, :skill(:kick), lying_flat, 4)
  ).abs() < 1e-9
}

// README.md's allowance for each skill and trick.
fn allowed(goal: Goal) -> Int {
  if goal is :skill(skill) { [4, 6, 10, 16, 20][Int(skill)] } else { 20 }
}

// The real code works back from the goal. This works forward from lying flat, and keeps the odds
// of being in each pose with the goal not yet shown. It returns the odds of all the ways there
// together, and of the likeliest one.
fn odds_going_forward(preferences: Preferences, goal: Goal) -> (F64, F64) {
  var odds = Map<Pose, (F64, F64)>(), total = 0.0, best = 0.0
  odds[lying_flat] = (1.0, 1.0)
  for _ in 0..allowed(goal) {
    var next = Map<Pose, (F64, F64)>()
    for pose, (all_ways, best_way) in odds {
      for movement in pose.movements() {
        chance = preferences.chance(movement)
        if goal.is_shown_by(movement) {
          total += all_ways * chance
          best = max(best, best_way * chance)
        } else {
          so_far = next.get(movement.to()) else (0.0, 0.0)
          next[movement.to()] = (so_far.0 + all_ways * chance, max(so_far.1, best_way * chance))
        }
      }
    }

    odds = next
  }

  (total, best)
}

// Liking some of the way to the toes gives even the later skills odds that are worth comparing.
test "every goal's knack and likeliest way agree with working forward" (
  history: List<Entry>,
  points: [u8; 8],
  goal: Goal,
) {
  var preferences = played(history).baby.preferences
  for i, movement in from_flat(to_the_toes) { preferences.reward(movement, points[i]) }

  (total, best) = odds_going_forward(preferences, goal)
  expect (knack(preferences, goal) / total - 1.0).abs() < 1e-9

  var odds = 1.0
  for step in likeliest_way(preferences, goal) {
    expect step.chance == preferences.chance(step.movement)
    odds *= step.chance
  }

  expect (odds / best - 1.0).abs() < 1e-9
}

test "a newborn sometimes kicks, and hardly ever finds its toes" {
  expect (
    knack(Preferences(), :skill(:flagpole))
      - slow_knack(Preferences(), :skill(:flagpole), lying_flat, 6)
  ).abs() < 1e-9
  expect 0.1 < knack(Preferences(), :skill(:kick)) < 0.2
  expect 0.0 < knack(Preferences(), :skill(:grab)) < 0.005
}

test "the likeliest way is the one that was taught, even the long way round" {
  long_way: List<Move> = [:arm_in, :lift, :straighten]
  var preferences = Preferences()
  expect likeliest_way(preferences, :skill(:kick)).map(it => it.chance) == [0.25, 0.2]

  for movement in from_flat(long_way) { preferences.reward(movement, 100) }
  expect likeliest_way(preferences, :skill(:kick)).map(it => it.movement) == from_flat(long_way)
}

test "every way runs unbroken from lying flat to its goal" (history: List<Entry>, goal: Goal) {
  way = likeliest_way(played(history).baby.preferences, goal).map(it => it.movement)
  expect way == from_flat(way.map(it => it.move))
  expect way.find_where(it => goal.is_shown_by(it)) == way.size - 1
}

test "a baby that likes all eight movements has the knack of the toe grab" {
  var preferences = Preferences()
  for movement in from_flat(to_the_toes) { preferences.reward(movement, 200) }
  expect knack(preferences, :skill(:grab)) > 0.8
}

expect [0.0, 0.2, 0.5999, 0.6, 1.0].map(percent) == [0, 20, 59, 60, 100]
