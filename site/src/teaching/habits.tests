import ../baby/body { Pose, from_flat }

// Counts the notches that the arm and the legs still have to go.
fn distance_to_toes(pose: Pose) -> Int {
  legs = match (pose.hip, pose.knee) {
    (:flat, :straight) => 7
    (:flat, :bent) => 6
    (:low, :bent) => 5
    (:low, :straight) => 4
    (:high, :straight) => 3
    (:high, :bent) => 2
    (:tucked, :bent) => 1
    (:tucked, :straight) => 0
  }

  legs + 3 - Int(pose.arm)
}

test "the habits are just the movements that get no closer to the toes" {
  for movement in all_poses().flat_map(pose => pose.movements()) {
    is_closer = distance_to_toes(movement.to()) < distance_to_toes(movement.from)
    expect (habit_of(movement) is none) == is_closer
  }
}

test "a habit is outgrown when something else is cheered in its place" {
  var preferences = Preferences()
  preferences.reward(from_flat([:arm_in])[0], 100)
  expect Habit.all.filter(habit => habit.is_kept(preferences)) == [:thumb]
  preferences.reward(from_flat([:lift])[0], 100)
  expect not Habit.thumb.is_kept(preferences)
}
