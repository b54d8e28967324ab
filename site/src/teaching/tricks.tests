import ../baby/body { Move, from_flat, lying_flat, to_the_toes }

fn last_of(moves: [Move]) -> Movement { from_flat(moves)[moves.size - 1] }

test "any movement that ends in a trick's pose shows it" {
  expect Trick.sleepwalker.is_shown_by(last_of([:arm_out, :arm_out, :straighten]))
  expect Trick.sleepwalker.is_shown_by(last_of([:straighten, :arm_out, :arm_out]))
  expect Trick.sleepwalker.is_shown_by(last_of([:arm_out, :arm_out, :lift, :straighten, :lower]))
  expect not Trick.sleepwalker.is_shown_by(last_of([:arm_out, :straighten]))
}

expect Trick.all.map(trick => trick.moves_to_go(lying_flat)) == [3, 4, 4, 5, 7]

test "a flop is closer just where it's a short cut" {
  expect Trick.sleepwalker.is_closer_after(last_of([:lift, :straighten, :lift, :flop]))

  // From the toes, lowering the legs three times is quicker.
  expect not Trick.sleepwalker.is_closer_after(last_of(to_the_toes + [:flop]))
}

// Tries every run of one move, then of two, and so on.
fn fewest_by_search(from: Pose, to: Pose) -> Int {
  var reached = Set.of([from]), moves = 0
  while not reached.has(to) {
    reached = Set.of(reached.keys().flat_map(pose => pose.movements()).map(it => it.to()))
    moves += 1
  }

  moves
}

test "a movement is closer just if a search from its end is shorter" {
  trick = each(Trick.all)
  for movement in all_poses().flat_map(pose => pose.movements()) {
    expect trick.is_closer_after(movement)
      == (fewest_by_search(movement.to(), trick.pose())
        < fewest_by_search(movement.from, trick.pose()))
  }
}
