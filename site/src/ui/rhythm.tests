import ../baby/body { lying_flat }

test "a movement lands once, after its swing, and is held until the beat ends" {
  lift = Movement { from: lying_flat, move: :lift }
  var beat = Beat { swing: lift, elapsed_ms: 0.0 }
  expect beat.advance(299.0) is none
  expect beat.advance(1.0) == lift
  expect beat.advance(899.0) is none and not beat.is_over(:wriggly) and beat.is_over(:wild)
  expect beat.advance(1.0) is none and beat.is_over(:wriggly)
}

expect overshoot(0.0).abs() < 1e-9 and overshoot(0.7) > 1.0 and overshoot(1.0) == 1.0
