import ../baby/body { all_poses }
import ../teaching/skills { holding_toes }

fn distance(a: Point, b: Point) -> F64 { (a.x - b.x).hypot(a.y - b.y) }

test "the hand is drawn on the toes in the toe grab, and well clear of them otherwise" {
  for pose in all_poses() {
    skeleton = stance_of(pose).skeleton()
    gap = distance(skeleton.hand, skeleton.toes)
    expect if pose == holding_toes { gap < 8.0 } else { gap > 40.0 }
  }
}

test "every movement is large enough to see" {
  for movement in all_poses().flat_map(pose => pose.movements()) {
    (from, to) = (stance_of(movement.from).skeleton(), stance_of(movement.to()).skeleton())
    expect distance(from.hand, to.hand) + distance(from.toes, to.toes) > 35.0
  }
}
