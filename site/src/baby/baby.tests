import ./body { Move, all_poses }

// Leaves out any move that the body doesn't allow.
fn Baby.after(take self, moves: [Move]) -> Baby {
  for move in moves {
    if @pose().allows(move) { @make(Movement { from: @pose(), move }) }
  }

  self
}

fn Baby.cheered(take self) -> Baby {
  @cheer()
  self
}

fn likings(baby: Baby) -> List<Int> { baby.movements.map(it => baby.preferences.liking(it)) }

test "a cheer is shared among the last four movements, and the latest gets the most" {
  baby = Baby().after([:lift, :straighten, :lift, :bend, :lift]).cheered()
  expect likings(baby) == [0, 20, 40, 70, 100]
}

test "a cheer gives nothing to what comes after it" {
  expect likings(Baby().after([:lift]).cheered().after([:straighten, :lift])) == [100, 0, 0]
  expect likings(Baby().cheered().after([:lift])) == [0]
}

test "a late cheer teaches the flop more than the kick" {
  expect likings(Baby().after([:lift, :straighten, :flop]).cheered()) == [40, 70, 100]
}

test "a cheer teaches a move only in the pose where it happened" {
  baby = Baby().after([:arm_out]).cheered()
  expect baby.preferences.liking(Movement { from: baby.pose(), move: :arm_out }) == 0
}

test "of two choices in one pose, only the later is credited" {
  expect likings(Baby().after([:arm_in, :arm_out, :lift]).cheered()) == [0, 70, 100]
}

test "practicing from lying flat isn't going in circles" {
  kicker = Baby().after([:lift, :straighten]).cheered()
  expect likings(kicker.after([:flop, :lift, :straighten]))[..2] == [69, 98]
  expect likings(kicker.after([:bend, :arm_in, :arm_out, :straighten]))[..2] == [70, 67]
  expect likings(Baby().after([:arm_in]).cheered().after([:arm_out, :arm_in]))[0] == 67
}

test "cheering every movement uses up the charm, and quiet brings it back" {
  var baby = Baby()
  for move in [Move.lift, :straighten, :lift, :bend, :lift] { baby = baby.after([move]).cheered() }

  expect baby.cheers.map(it => it.points.first()) == [100, 70, 40, 10, none]

  var charms = List<Int>()
  for _ in 0..7 {
    baby.make(baby.pose().movements()[0])
    charms.push(baby.charm)
  }

  expect charms == [0, 2, 4, 6, 8, 10, 10]
}

test "whatever a cheer credits gets likelier, and other poses are left alone" (
  cheered_runs: List<List<Move>>,
  last_run: List<Move>,
) {
  var before = Baby()
  for run in cheered_runs { before = before.after(run).cheered() }

  before = before.after(last_run)
  var after = copy before
  cheer = after.cheer()
  credited = before.movements[cheer.after - cheer.points.size..]
  for pose in all_poses() {
    for movement in pose.movements() {
      (was, now) = (before.preferences.chance(movement), after.preferences.chance(movement))
      if credited.has(movement) { expect now > was }
      if credited.all(it => it.from != pose) { expect now == was }
    }
  }
}

test "one favorite, cheered for hours, never outgrows its number" {
  var baby = Baby()
  for _ in 0..1500 {
    for move in [Move.lift, :straighten, :lift, :bend, :lift, :arm_out, :arm_out, :flop] {
      baby.make(Movement { from: baby.pose(), move })
    }

    for _ in 0..4 { baby.cheer() }
  }

  expect baby.preferences.chance(looking_back(baby.movements, 0)) > 0.99
}

test "the dice pick each movement about as often as its chance says" {
  // Legs up has 16 of the 19 shares, and the other three moves have one each.
  baby = Baby().after([:lift]).cheered().after([:flop])
  picks = List.filled_by(19_000, _ => baby.pick().move)
  for (move, expected) in [
    (Move.lift, 16_000),
    (:arm_out, 1000),
    (:arm_in, 1000),
    (:straighten, 1000),
  ] {
    expect (picks.count(it => it == move) - expected).abs() < 200
  }
}
