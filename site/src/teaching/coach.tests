import ../baby/body { Move, from_flat }
import ./game { played }

fn verdict_after(events: [Move?], coming: Move? = none) -> Text {
  var game = played(events)
  swing = coming.map(move => Movement { from: game.baby.pose(), move })
  cheer_and_judge(edit game, swing).1.words("Pip")
}

test "each kind of timing gets its own verdict" {
  expect verdict_after([]) == "Lovely, but Pip hasn't done anything yet."
  expect verdict_after([:lift, :straighten]) == "Right on time! That kick got the most."
  expect verdict_after([:lift], coming: :straighten) == "Too soon! The kick hadn't landed yet."
  expect verdict_after([:lift, :straighten, :flop]) == "A beat late. “Flop” got more than the kick."
  expect verdict_after([:lift]) == "“Legs up” got the most. It's a step toward the toes."
  expect verdict_after([:arm_in]).starts_with("Oops. “Arm in” got the most")
}

test "a detour is one movement from one pose, and doesn't excuse a cheer that's early or worn out" {
  // This baby's way is Arm in, Legs up, Kick.
  taught: List<Move?> = [:arm_in, :lift, :straighten, none, :flop]
  expect verdict_after(taught + [:arm_in]).contains("It's a detour")
  expect verdict_after(taught + [:arm_out, :arm_in]).starts_with("Oops.")
  expect verdict_after(taught + [:arm_in, none, none, none]).starts_with("Pip has heard")

  // This one's is Legs up, Arm in, Kick.
  midway: List<Move?> = [:lift, :arm_in, :straighten, none, :flop, :lift, :arm_in]
  expect verdict_after(midway).contains("It's a detour")
  expect verdict_after(midway, coming: :straighten).starts_with("Too soon!")
}

expect Verdict.detour(from_flat([:straighten])[0]).words("Ada")
  == "“Stretch” got the most. It's a detour, but it's on Ada's way there."

test "a perfect cheer with no charm isn't praised" {
  expect verdict_after([:lift, :straighten, none, none, none, none]).starts_with("Pip has heard")
}

test "the kick that passes its lesson is still worth cheering" {
  events: List<Move?> = [:lift, :straighten, none, :flop, :lift, :straighten]
  expect verdict_after(events) == "Right on time! That kick got the most."
}

fn chain_of(chances: [F64]) -> List<Link> {
  chances.map(chance => Link { movement: from_flat([:lift])[0], chance })
}

expect wobbliest(chain_of([0.7, 0.3, 0.9, 0.3])) == 1
expect wobbliest(chain_of([0.8, 0.95])) is none
expect unsteady_step(chain_of([0.9, 0.5]), from_flat([:lift])[0]) == 1
expect unsteady_step(chain_of([0.5]), from_flat([:arm_in])[0]) is none
