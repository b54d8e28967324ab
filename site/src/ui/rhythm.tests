import ../baby/body { all_poses, lying_flat }

test "a movement lands once, after its swing, and is held until the beat ends" {
  lift = Movement { from: lying_flat, move: :lift }
  var beat = Beat { swing: lift, elapsed_ms: 0.0 }
  expect beat.advance(149.0) is none
  expect beat.advance(1.0) == lift
  expect beat.advance(1049.0) is none and not beat.is_over(:wriggly) and beat.is_over(:wild)
  expect beat.advance(1.0) is none and beat.is_over(:wriggly)
}

expect overshoot(0.0).abs() < 1e-9 and overshoot(0.7) > 1.0 and overshoot(1.0) == 1.0

fn angles(stance: Stance) -> List<F64> {
  [stance.upper_arm, stance.forearm, stance.thigh, stance.shin, stance.foot, stance.curl]
}

// How far along each joint that this movement turns is drawn, where 1 is its new place.
fn progress(movement: Movement, drawn: Stance) -> List<F64> {
  (from, to) = (angles(stance_of(movement.from)), angles(stance_of(movement.to())))
  var parts = List<F64>()
  for i, angle in angles(drawn) {
    if from[i] != to[i] { parts.push((angle - from[i]) / (to[i] - from[i])) }
  }

  parts
}

// This is the most of its way that a limb may go in a millisecond.
const top_speed = 0.014

test "at any frame rate, a movement counts on the frame in which its limbs arrive, with no jump" {
  (frame_ms, passes_a_lesson) = (F64(each(1..=100)), each(false, true))
  for movement in all_poses().flat_map(pose => pose.movements()) {
    var beat = Beat { swing: movement, elapsed_ms: 0.0 }, pose = movement.from
    var before = progress(movement, beat.stance(pose))
    for _ in 0..(500.0 / frame_ms).to_int_clamped(0, 500) {
      if beat.advance(frame_ms) is some(landed) {
        pose = landed.to()
        if passes_a_lesson { beat.linger(2000.0) }
      }

      now = progress(movement, beat.stance(pose))
      for i, part in now {
        expect (part > 0.9999) == (pose == movement.to())
        expect (part - before[i]).abs() <= top_speed * frame_ms
      }

      before = now
    }

    expect beat.stance(pose) == stance_of(movement.to())
  }
}
