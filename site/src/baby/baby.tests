import ./body { Move, all_poses }

// A baby who has made these moves. Each `none` is a cheer.
pub fn raised(events: [Move?]) -> Baby {
  var baby = Baby()
  for event in events {
    move = event else {
      baby.cheer()
      continue
    }

    if baby.pose().allows(move) { baby.make(Movement { from: baby.pose(), move }) }
  }

  baby
}

fn likings(baby: Baby) -> List<Int> { baby.movements.map(it => baby.preferences.liking(it)) }

test "a cheer is shared among the last four movements, and the latest gets the most" {
  baby = raised([:lift, :straighten, :lift, :bend, :lift, none])
  expect likings(baby) == [0, 20, 40, 70, 100]
}

test "a cheer gives nothing to what comes after it" {
  expect likings(raised([:lift, none, :straighten, :lift])) == [100, 0, 0]
  expect likings(raised([none, :lift])) == [0]
}

test "a late cheer teaches the flop more than the kick" {
  expect likings(raised([:lift, :straighten, :flop, none])) == [40, 70, 100]
}

test "a cheer teaches a move only in the pose where it happened" {
  baby = raised([:arm_out, none])
  expect baby.preferences.liking(Movement { from: baby.pose(), move: :arm_out }) == 0
}

test "of two choices in one pose, only the later is credited" {
  expect likings(raised([:arm_in, :arm_out, :lift, none])) == [0, 70, 100]
}

test "practicing from lying flat isn't going in circles" {
  kick = [some(Move.lift), :straighten, none]
  expect likings(raised(kick + [:flop, :lift, :straighten]))[..2] == [69, 98]
  expect likings(raised(kick + [:bend, :arm_in, :arm_out, :straighten]))[..2] == [70, 67]
  expect likings(raised([:arm_in, none, :arm_out, :arm_in]))[0] == 67
}

test "cheering every movement uses up the charm, and quiet brings it back" {
  var baby = raised([:lift, none, :straighten, none, :lift, none, :bend, none, :lift, none])
  expect baby.cheers.map(it => it.points.first()) == [100, 70, 40, 10, none]

  var charms = List<Int>()
  for _ in 0..7 {
    baby.make(baby.pose().movements()[0])
    charms.push(baby.charm)
  }

  expect charms == [0, 2, 4, 6, 8, 10, 10]
}

test "whatever a cheer credits gets likelier, and other poses are left alone" (
  events: List<Move?>,
) {
  before = raised(events)
  var after = copy before
  cheer = after.cheer()
  credited = before.movements[cheer.after - cheer.points.size..]
  for pose in all_poses() {
    for movement in pose.movements() {
      (was, now) = (before.preferences.chance(movement), after.preferences.chance(movement))
      if credited.has(movement) { expect now > was }
      if credited.all(it => it.from != pose) { expect now == was }
    }
  }
}

test "one favorite, cheered for hours, never outgrows its number" {
  var baby = Baby()
  for _ in 0..1500 {
    for move in [Move.lift, :straighten, :lift, :bend, :lift, :arm_out, :arm_out, :flop] {
      baby.make(Movement { from: baby.pose(), move })
    }

    for _ in 0..4 { baby.cheer() }
  }

  expect baby.preferences.chance(looking_back(baby.movements, 0)) > 0.99
}

test "the dice pick each movement about as often as its chance says" {
  // Legs up has 16 of the 19 shares, and the other three moves have one each.
  baby = raised([:lift, none, :flop])
  picks = List.filled_by(19_000, _ => baby.pick().move)
  for (move, expected) in [
    (Move.lift, 16_000),
    (:arm_out, 1000),
    (:arm_in, 1000),
    (:straighten, 1000),
  ] {
    expect (picks.count(it => it == move) - expected).abs() < 200
  }
}
