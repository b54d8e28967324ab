// The poses that the baby can lie in, and the small movements that lead from one to another.

pub type Arm = mouth | ear | up | out
pub type Hip = flat | low | high | tucked
pub type Knee = bent | straight

pub data Pose { arm: Arm, hip: Hip, knee: Knee }

pub const lying_flat = Pose { arm: :ear, hip: :flat, knee: :bent }

pub table Move | label: Str {
  arm_out      | "Arm out"
  arm_in       | "Arm in"
  lift         | "Legs up"
  lower        | "Legs down"
  bend         | "Bend"
  straighten   | "Stretch"
  flop         | "Flop"
}

// Legs rise the way a swing is pumped, so the knees have to change between one lift and the next.
table can_lift(hip: Hip, knee: Knee) -> Bool {
  :flat or :high | :bent     => true
  :low           | :straight => true
  _              | _         => false
}

pub fn Pose.allows(self, move: Move) -> Bool {
  // A move is allowed if its joint has a notch left to go, and a lift also needs the right knees.
  claim result == match move {
    :arm_out => Int(@arm) < 3
    :arm_in => Int(@arm) > 0
    :lift => Int(@hip) < 3 and (@knee == :straight) == (@hip == :low)
    :lower | :flop => Int(@hip) > 0
    :bend => @knee != :bent
    :straighten => @knee != :straight
  }

  match move {
    :arm_out => @arm != :out
    :arm_in => @arm != :mouth
    :lift => can_lift(@hip, @knee)
    :lower | :flop => @hip != :flat
    :bend => @knee == :straight
    :straighten => @knee == :bent
  }
}

// A move, and the pose that it starts from. One that the body can't make can't be built.
pub data Movement { from: Pose, move: Move } where from.allows(move)

pub fn Pose.movements(self) -> List<Movement> {
  claim every movement: Movement { result.has(movement) == (movement.from == self) }

  // The baby is never stuck, and never left without a choice.
  claim result.size >= 2

  Move.all.filter_map(move => if @allows(move) { Movement { from: self, move } } else { none })
}

pub fn Movement.to(self) -> Pose {
  // A flop ends lying flat, and any other move takes one joint one notch.
  spec notches = (
    Int(result.arm) - Int(@from.arm),
    Int(result.hip) - Int(@from.hip),
    Int(result.knee) - Int(@from.knee),
  )
  claim match @move {
    :arm_out => notches == (1, 0, 0)
    :arm_in => notches == (-1, 0, 0)
    :lift => notches == (0, 1, 0)
    :lower => notches == (0, -1, 0)
    :straighten => notches == (0, 0, 1)
    :bend => notches == (0, 0, -1)
    :flop => result == Pose { arm: :ear, hip: :flat, knee: :bent }
  }

  match @move {
    :arm_out => Pose { ..@from, arm: further_out(@from.arm) }
    :arm_in => Pose { ..@from, arm: further_in(@from.arm) }
    :lift => Pose { ..@from, hip: higher(@from.hip) }
    :lower => Pose { ..@from, hip: lower(@from.hip) }
    :bend => Pose { ..@from, knee: :bent }
    :straighten => Pose { ..@from, knee: :straight }
    :flop => lying_flat
  }
}

pub fn all_poses() -> List<Pose> {
  claim every pose: Pose { result.has(pose) }

  var poses = List<Pose>()
  for arm in Arm.all {
    for hip in Hip.all {
      for knee in Knee.all { poses.push(Pose { arm, hip, knee }) }
    }
  }

  poses
}

// The pose's position in `all_poses`.
pub fn Pose.index(self) -> Int {
  (Int(@arm) * Hip.all.size + Int(@hip)) * Knee.all.size + Int(@knee)
}

table further_out(arm: Arm) -> Arm {
  :mouth      => :ear
  :ear        => :up
  :up or :out => :out
}

table further_in(arm: Arm) -> Arm {
  :out           => :up
  :up            => :ear
  :ear or :mouth => :mouth
}

table higher(hip: Hip) -> Hip {
  :flat            => :low
  :low             => :high
  :high or :tucked => :tucked
}

table lower(hip: Hip) -> Hip {
  :tucked       => :high
  :high         => :low
  :low or :flat => :flat
}
