// The party tricks that come after the toe grab. Each one is a pose.
import ../baby/body { Arm, Hip, Knee, Move, Movement, Pose, all_poses }

pub table Trick | label: Str    | noun: Str     | arm: Arm | hip: Hip | knee: Knee {
  sleepwalker   | "Sleepwalker" | "sleepwalker" | :out     | :flat    | :straight
  water_skier   | "Water-skier" | "water-skier" | :out     | :low     | :straight
  goalpost      | "Goalpost"    | "goalpost"    | :up      | :high    | :straight
  thinker       | "Thinker"     | "thinker"     | :mouth   | :high    | :bent
  pretzel       | "Pretzel"     | "pretzel"     | :mouth   | :tucked  | :straight
}

pub fn Trick.pose(self) -> Pose { Pose { arm: @arm, hip: @hip, knee: @knee } }

// README.md's table of tricks.
spec fn trick_in(pose: Pose) -> Trick? {
  match (pose.arm, pose.hip, pose.knee) {
    (:out, :flat, :straight) => :sleepwalker
    (:out, :low, :straight) => :water_skier
    (:up, :high, :straight) => :goalpost
    (:mouth, :high, :bent) => :thinker
    (:mouth, :tucked, :straight) => :pretzel
    else => none
  }
}

pub fn Trick.is_shown_by(self, movement: Movement) -> Bool {
  claim result == (trick_in(movement.to()) == self)

  movement.to() == @pose()
}

// Whether the movement leaves fewer moves to go than there were.
pub fn Trick.is_closer_after(self, movement: Movement) -> Bool {
  claim result == (@moves_to_go(movement.to()) == @moves_to_go(movement.from) - 1)

  // The trick itself is never taken for a mistake.
  claim if @is_shown_by(movement) { result }

  @moves_to_go(movement.to()) < @moves_to_go(movement.from)
}

fn Trick.moves_to_go(self, pose: Pose) -> Int { distances[Int(self)][pose.index()] }

// Only the fewest moves can fit all of these.
pub proof fn moves_to_go_are_the_fewest(trick: Trick, pose: Pose) {
  spec to_go = trick.moves_to_go(pose)
  claim to_go >= 0 and (to_go == 0) == (pose == trick.pose())
  claim every next: Movement {
    next.from != pose or trick.moves_to_go(next.to()) >= to_go - 1
  }

  claim to_go == 0 or any move: Move {
    pose.allows(move) and trick.moves_to_go(Movement { from: pose, move }.to()) == to_go - 1
  }
}

const distances: List<List<Int>> = Trick.all.map(trick => distances_to(trick.pose()))

// The fewest moves to the target from each pose, by the pose's index.
fn distances_to(target: Pose) -> List<Int> {
  poses = all_poses()

  // Each round finds the ways that are one move longer, and none is as long as there are poses.
  var fewest = poses.map(pose => if pose == target { 0 } else { poses.size })
  for _ in poses {
    for movement in poses.flat_map(pose => pose.movements()) {
      at = movement.from.index()
      fewest[at] = min(fewest[at], 1 + fewest[movement.to().index()])
    }
  }

  fewest
}
