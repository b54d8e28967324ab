// Where the baby's limbs are drawn. The baby lies on the line y = 0, with its head to the left.
import math { pi }
import ../baby/body { Arm, Hip, Knee, Pose }

pub data Point { x: F64, y: F64 }

// The angles are in degrees, counterclockwise from pointing right. `curl` is how far the baby's
// bottom has come off the rug.
pub data Stance { upper_arm: F64, forearm: F64, thigh: F64, shin: F64, foot: F64, curl: F64 }

pub data Skeleton {
  shoulder: Point,
  elbow: Point,
  hand: Point,
  hip: Point,
  knee: Point,
  ankle: Point,
  toes: Point,
}

table arm_angles(arm: Arm) -> (F64, F64) {
  :mouth => (264.0, 134.0)
  :ear   => (236.0, 186.0)
  :up    => (98.0, 124.0)
  :out   => (62.0, 74.0)
}

// The angles of the thigh, the shin and the foot.
table leg_angles(hip: Hip, knee: Knee) -> (F64, F64, F64) {
  :flat   | :bent     => (35.0, -72.0, 0.0)
  :flat   | :straight => (-11.0, -16.0, 48.0)
  :low    | :bent     => (70.0, -24.0, 40.0)
  :low    | :straight => (40.0, 38.0, 84.0)
  :high   | :straight => (80.0, 77.0, 140.0)
  :high   | :bent     => (102.0, 14.0, 86.0)
  :tucked | :bent     => (138.0, 42.0, 112.0)
  :tucked | :straight => (120.0, 102.0, 182.0)
}

pub fn stance_of(pose: Pose) -> Stance {
  (upper_arm, forearm) = arm_angles(pose.arm)
  (thigh, shin, foot) = leg_angles(pose.hip, pose.knee)
  Stance {
    upper_arm,
    forearm,
    thigh,
    shin,
    foot,
    curl: if pose.hip == :tucked { 14.0 } else { 0.0 },
  }
}

// Goes from this stance at 0 to the other at 1.
pub fn Stance.toward(self, other: Stance, part: F64) -> Stance {
  Stance {
    upper_arm: mix(@upper_arm, other.upper_arm, part),
    forearm: mix(@forearm, other.forearm, part),
    thigh: mix(@thigh, other.thigh, part),
    shin: mix(@shin, other.shin, part),
    foot: mix(@foot, other.foot, part),
    curl: mix(@curl, other.curl, part),
  }
}

// The far leg trails the near one, so that both can be seen.
pub fn Stance.far_side(self) -> Stance {
  Stance { ..self, thigh: @thigh + 7.0, shin: @shin + 3.0, upper_arm: @upper_arm - 4.0 }
}

pub fn Stance.skeleton(self) -> Skeleton {
  shoulder = Point { x: -66.0, y: -56.0 }
  elbow = shoulder.along(@upper_arm, 52.0)
  hip = Point { x: 44.0 - @curl / 3.0, y: -42.0 - @curl }
  knee = hip.along(@thigh, 58.0)
  ankle = knee.along(@shin, 52.0)
  Skeleton {
    shoulder,
    elbow,
    hand: elbow.along(@forearm, 50.0),
    hip,
    knee,
    ankle,
    toes: ankle.along(@foot, 30.0),
  }
}

fn Point.along(self, degrees: F64, length: F64) -> Point {
  radians = degrees * pi / 180.0
  Point { x: @x + length * radians.cos(), y: @y - length * radians.sin() }
}

// The points as a polyline takes them.
pub fn through(points: [Point]) -> Text {
  points.map(point => "{point.x.to_fixed(1)},{point.y.to_fixed(1)}").join(" ")
}

fn mix(from: F64, to: F64, part: F64) -> F64 { from + (to - from) * part }
