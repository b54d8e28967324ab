import ../baby/baby { raised }
import ../baby/body { Move, Pose, from_flat, to_the_toes }

// Follows every possible run of movements, one at a time.
fn slow_knack(preferences: Preferences, skill: Skill, pose: Pose, movements_left: Int) -> F64 {
  if movements_left == 0 { return 0.0 }
  pose.movements().sum(movement => {
    rest = if skill.is_shown_by(movement) {
      1.0
    } else {
      slow_knack(preferences, skill, movement.to(), movements_left - 1)
    }

    preferences.chance(movement) * rest
  })
}

test "the knack is the sum over every way that it could go" (events: List<Move?>) {
  preferences = raised(events).preferences
  expect (knack(preferences, :kick) - slow_knack(preferences, :kick, lying_flat, 4)).abs() < 1e-9
}

test "a newborn sometimes kicks, and hardly ever finds its toes" {
  expect (
    knack(Preferences(), :flagpole) - slow_knack(Preferences(), :flagpole, lying_flat, 6)
  ).abs() < 1e-9
  expect 0.1 < knack(Preferences(), :kick) < 0.2
  expect 0.0 < knack(Preferences(), :grab) < 0.005
}

test "the likeliest chain is the one that was taught, even the long way round" {
  long_way: List<Move> = [:arm_in, :lift, :straighten]
  var preferences = Preferences()
  expect likeliest_chain(preferences, :kick).map(it => it.chance) == [0.25, 0.2]

  for movement in from_flat(long_way) { preferences.reward(movement, 100) }
  expect likeliest_chain(preferences, :kick).map(it => it.movement) == from_flat(long_way)
}

test "every chain runs unbroken from lying flat to its skill" (events: List<Move?>, skill: Skill) {
  chain = likeliest_chain(raised(events).preferences, skill).map(it => it.movement)
  expect chain == from_flat(chain.map(it => it.move))
  expect chain.find_where(it => skill.is_shown_by(it)) == chain.size - 1
}

test "a baby that likes all eight movements has the knack of the toe grab" {
  var preferences = Preferences()
  for movement in from_flat(to_the_toes) { preferences.reward(movement, 200) }
  expect knack(preferences, :grab) > 0.8
}

expect [0.0, 0.2, 0.5999, 0.6, 1.0].map(percent) == [0, 20, 59, 60, 100]
