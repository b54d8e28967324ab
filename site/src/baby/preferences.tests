import ./body { all_poses, lying_flat }

const lift = Movement { from: lying_flat, move: :lift }
const stretch = Movement { from: lying_flat, move: :straighten }

test "a newborn is equally likely to make any movement" {
  for pose in all_poses() {
    for movement in pose.movements() {
      expect Preferences().chance(movement) == 1.0 / F64(pose.movements().size)
    }
  }
}

test "a hundred points make a movement sixteen times as likely as each other one" {
  var preferences = Preferences()
  preferences.reward(lift, 100)
  expect preferences.chance(lift) == 16.0 / 19.0
  expect preferences.chance(stretch) == 1.0 / 19.0
}

test "a movement's chance is the share of the rolls that pick it" (
  rewards: List<(Move, u8)>,
  pose: Pose,
) {
  var preferences = Preferences()
  for (move, points) in rewards[..min(rewards.size, 6)] {
    if pose.allows(move) { preferences.reward(Movement { from: pose, move }, points) }
  }

  total = preferences.total_weight(pose)
  picked = List.filled_by(500, i => preferences.choose(pose, total * i / 500))
  for movement in pose.movements() {
    share = F64(picked.count(it => it == movement)) / 500.0
    expect (share - preferences.chance(movement)).abs() <= 1.0 / 500.0
  }
}

test "evenly spread rolls pick each move as often as its chance says" {
  var preferences = Preferences()
  preferences.reward(lift, 100)
  step = preferences.total_weight(lying_flat) / 19
  picked = List.filled_by(19, i => preferences.choose(lying_flat, i * step).move)
  expect Move.all.map(move => picked.count(it => it == move)) == [1, 1, 16, 0, 0, 1, 0]
}

test "rewarding one movement takes half as much from its rivals" {
  var preferences = Preferences()
  preferences.reward(stretch, 100)
  preferences.reward(lift, 60)
  expect (preferences.liking(lift), preferences.liking(stretch)) == (60, 70)
}

test "a liking wears off slowly, unless the baby is going in circles" {
  var preferences = Preferences()
  preferences.reward(lift, 100)
  preferences.wear_off(lift, false)
  expect preferences.liking(lift) == 98
  preferences.wear_off(lift, true)
  expect preferences.liking(lift) == 66
}

test "a liking far beyond plenty soon comes back down" {
  var preferences = Preferences()
  preferences.reward(lift, 900)
  preferences.wear_off(lift, false)
  expect preferences.liking(lift) == 700
}
