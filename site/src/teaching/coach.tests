import ../baby/body { Move, from_flat }
import ./entries { Entry }
import ./histories { ada, ada_with, cheered_kick, kick, moving, played, rounds, sleepwalk }

fn verdict_on(take game: Game, coming: Move? = none) -> Text {
  swing = coming.map(move => Movement { from: game.baby.pose(), move })
  cheer_and_judge(edit game, swing).1.words("Pip")
}

test "each kind of timing gets its own verdict" {
  expect verdict_on(Game()) == "Lovely, but Pip hasn't done anything yet."
  expect verdict_on(played(kick)) == "Right on time! That kick got the most."
  expect verdict_on(played([:move(:lift)]), coming: :straighten)
    == "Too soon! The kick hadn't landed yet."
  expect verdict_on(played(kick + [:move(:flop)])) == "A beat late. “Flop” got more than the kick."
  expect verdict_on(played([:move(:lift)]))
    == "“Legs up” got the most. It's a step toward the toes."
  expect verdict_on(played([:move(:arm_in)])).starts_with("Oops. “Arm in” got the most")
}

test "a detour is one movement from one pose, and doesn't excuse a cheer that's early or worn out" {
  // This baby's way is Arm in, Legs up, Kick.
  taught = moving([:arm_in]) + cheered_kick + [:move(:flop)]
  expect verdict_on(played(taught + [:move(:arm_in)])).contains("It's a detour")
  expect verdict_on(played(taught + moving([:arm_out, :arm_in]))).starts_with("Oops.")
  expect verdict_on(played(taught + [:move(:arm_in), :cheer, :cheer, :cheer]))
    .starts_with("Pip has heard")

  // This one's is Legs up, Arm in, Kick.
  midway = moving([:lift, :arm_in, :straighten]) + [:cheer] + moving([:flop, :lift, :arm_in])
  expect verdict_on(played(midway)).contains("It's a detour")
  expect verdict_on(played(midway), coming: :straighten).starts_with("Too soon!")
}

expect Verdict.detour(from_flat([:straighten])[0]).words("Ada")
  == "“Stretch” got the most. It's a detour, but it's on Ada's way there."

test "a perfect cheer with no charm isn't praised" {
  expect verdict_on(played(kick + [:cheer, :cheer, :cheer, :cheer])).starts_with("Pip has heard")
}

test "the kick that passes its lesson is still worth cheering" {
  history = cheered_kick + [:move(:flop)] + kick
  expect verdict_on(played(history)) == "Right on time! That kick got the most."
}

test "verdicts go by the chosen trick" {
  expect verdict_on(ada_with(:thinker, then: moving([:arm_in])))
    == "“Arm in” got the most. It's a step toward the thinker."
  expect verdict_on(ada_with(:thinker, then: moving([:arm_out])))
    == "Oops. “Arm out” got the most, and it gets no closer to the thinker."
  expect verdict_on(ada_with(:sleepwalker, then: moving([:lift])))
    == "“Legs up” got the most. It's a detour, but it's on Pip's way there."
  expect verdict_on(ada_with(:sleepwalker, then: sleepwalk + moving([:bend])))
    == "A beat late. “Bend” got more than the sleepwalker."
  expect verdict_on(ada_with(:sleepwalker, then: moving([:arm_out, :arm_out])), coming: :straighten)
    == "Too soon! The sleepwalker hadn't landed yet."
  expect verdict_on(ada_with(:water_skier, then: moving([:arm_out, :arm_out, :lift, :straighten])))
    == "Right on time! That water-skier got the most."
}

test "a movement that learned a trick is still right on time for that after a switch" {
  switch = [Entry.choice(each(none, some(:thinker)))]
  learned = ada_with(:sleepwalker, then: rounds(2) + sleepwalk + switch)
  expect verdict_on(learned) == "Right on time! That sleepwalker got the most."
  expect verdict_on(played(moving([:arm_in]), from: learned)).starts_with(
    if learned.trick is none {
      "A beat late. “Arm in” got more than the sleepwalker."
    } else {
      "“Arm in” got the most. It's a step"
    }
  )

  // One that only showed it isn't.
  expect verdict_on(ada_with(:sleepwalker, then: sleepwalk + switch)).starts_with("Oops. “Stretch”")
}

test "after a switch, the toe grab that passed its lesson is right on time, but not a later one" {
  expect verdict_on(played([:choice(:pretzel)], from: ada(wriggles: 26)))
    == "Right on time! That toe grab got the most."
  expect verdict_on(played([:choice(:sleepwalker)], from: ada(wriggles: 35)))
    == "“Toe grab” got the most. It's a step toward the sleepwalker."
}

fn way_of(chances: [F64]) -> List<Step> {
  chances.map(chance => Step { movement: from_flat([:lift])[0], chance })
}

expect wobbliest(way_of([0.7, 0.3, 0.9, 0.3])) == 1
expect wobbliest(way_of([0.8, 0.95])) is none
expect unsteady_step(way_of([0.9, 0.5]), from_flat([:lift])[0]) == 1
expect unsteady_step(way_of([0.5]), from_flat([:arm_in])[0]) is none
