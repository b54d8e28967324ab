// The movements that these moves make, one after another, from lying flat.
pub fn from_flat(moves: [Move]) -> List<Movement> {
  var pose = lying_flat, movements = List<Movement>()
  for move in moves {
    movement = Movement { from: pose, move }
    movements.push(movement)
    pose = movement.to()
  }

  movements
}

pub const to_the_toes: List<Move> = [
  :lift, :straighten, :lift, :bend, :lift, :arm_out, :arm_out, :straighten,
]

test "a baby that's lying flat has four things to try" {
  expect lying_flat.movements().map(it => it.move) == [:arm_out, :arm_in, :lift, :straighten]
}

test "eight movements bring the hand and the toes together" {
  expect from_flat(to_the_toes)[7].to() == Pose { arm: :out, hip: :tucked, knee: :straight }
}

test "every movement but a flop changes one joint by one notch" {
  for pose in all_poses() {
    for movement in pose.movements() {
      to = movement.to()
      notches = (Int(to.arm) - Int(pose.arm)).abs()
        + (Int(to.hip) - Int(pose.hip)).abs()
        + (Int(to.knee) - Int(pose.knee)).abs()
      expect if movement.move == :flop { to == lying_flat } else { notches == 1 }
    }
  }
}

test "each pose has its own index" {
  expect all_poses().map(pose => pose.index()) == List.filled_by(32, i => i)
}
