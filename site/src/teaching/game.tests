import ./entries { Entry }
import ./histories { ada, ada_with, cheered_kick, kick, moving, played, rounds, sleepwalk }

test "a lucky kick isn't learned, but one that follows good cheers is" {
  expect played(kick).lesson() == :kick
  expect played(cheered_kick).lesson() == :kick

  game = played(cheered_kick + [:move(:flop)] + kick)
  expect game.milestones == [Milestone { skill: :kick, at: 4 }]
  expect game.lesson() == :flagpole
}

test "a late cheer is noted as a habit, once" {
  late = kick + [:move(:flop), :cheer]
  game = played(late + late)
  expect game.accidents == [Accident { habit: :flop, at: 2 }]
}

test "a little stray credit isn't a habit" {
  expect played(moving([:arm_in, :lift, :straighten, :lift]) + [:cheer]).accidents == []
}

fn knack_now(game: Game) -> Int { percent(knack(game.baby.preferences, game.goal())) }

test "each trick has its own knack, and none can be chosen before the toe grab" {
  expect ada().milestones.last() == Milestone { skill: :grab, at: 25 }
  expect Trick.all.map(trick => knack_now(ada_with(trick))) == [7, 9, 18, 3, 1]
  expect knack_now(ada_with(none)) == 94
  expect played([:choice(:thinker), :move(:straighten)], from: ada(wriggles: 25)).goal()
    == :skill(:grab)
}

test "a trick is learned once, by the first movement that shows it with the knack" {
  expect [0, 1, 2].map(count => knack_now(ada_with(:sleepwalker, then: rounds(count))))
    == [7, 35, 75]
  expect ada_with(:sleepwalker, then: rounds(2)).feats == []

  game = ada_with(:sleepwalker, then: rounds(each(3, 5)))
  expect game.feats == [Feat { trick: :sleepwalker, at: 41 }] and game.trick == :sleepwalker
}

test "a trick is learned only if it's chosen as the movement lands" {
  (toes, trick) = ([Entry.choice(none)], [Entry.choice(:sleepwalker)])
  ready = ada_with(none, then: rounds(3) + moving([:arm_out, :arm_out]))
  expect played(moving([:straighten]) + trick, from: ready).feats == []
  expect played(trick[..] + toes + moving([:straighten]), from: ready).feats == []
  expect played(trick + moving([:straighten]) + toes, from: ready).feats
    == [Feat { trick: :sleepwalker, at: 47 }]
}

test "a cheer notes no habit for a movement that's closer to the trick chosen at that cheer" {
  (flop, plank) = (Accident { habit: :flop, at: 26 }, Accident { habit: :plank, at: 29 })
  game = ada_with(:sleepwalker, then: sleepwalk + [Entry.cheer])
  expect game.accidents == [flop]
  expect played([:choice(none)], from: game).accidents == [flop]
  expect played([:choice(none), :cheer, :choice(:sleepwalker)], from: game).accidents
    == [flop, plank]
  expect played([:choice(:thinker), :cheer], from: game).accidents == [flop, plank]
}

test "the baby is the same whatever is chosen, and whenever" (history: List<Entry>) {
  unchosen = history.filter(entry => entry is not :choice(_))
  expect played(history, from: ada()).baby == played(unchosen, from: ada()).baby
}

test "cheering the same circle over and over doesn't trap the baby in it" {
  var history = moving([:arm_out])
  for _ in 0..100 { history += cheered_kick + moving([:lower, :bend]) }

  baby = played(history).baby
  lower = baby.movements[baby.movements.size - 2]
  expect baby.preferences.chance(lower) < 0.6
}
