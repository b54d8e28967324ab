// One baby's schooling. The game watches the baby and takes notes, but never steers it.
import json { Json }
import ../baby/baby { Baby, Cheer }
import ../baby/body { Move, Movement }
import ./goals { Goal }
import ./habits { Habit, habit_chance, habit_of }
import ./knack { knack, percent }
import ./skills { Skill }
import ./tricks { Trick }

part proofs/history

// A skill or a trick is learned when the baby shows it while its knack is at least this percentage.
pub const pass_mark = 60

// In each of these, `at` is a position in the baby's record of movements.
pub data Milestone { skill: Skill, at: Size }
pub data Feat { trick: Trick, at: Size }
pub data Accident { habit: Habit, at: Size }

// A choice of trick, or of none for just the toes. It came after this many moves and cheers, since
// both what's learned and what's noted depend on which came first.
pub data Choice { moves: Size, cheers: Size, trick: Trick? }
pub Choice is Json

// `trick` is the one that's chosen, and `feats` are those that have been learned.
pub type Game {
  pub readonly baby: Baby,
  pub readonly milestones: List<Milestone>,
  pub readonly accidents: List<Accident>,
  pub readonly choices: List<Choice>,
  pub readonly trick: Trick?,
  pub readonly feats: List<Feat>,
}
  // Skills are learned in order, and each note points to a movement that really was made.
  claim @milestones.size <= Skill.all.size
  claim every i, milestone in @milestones {
    milestone.skill == Skill.all[i]
      and milestone.at < @baby.movements.size
      and milestone.skill.is_shown_by(@baby.movements[milestone.at])
  }
  claim every i in 1..@milestones.size { @milestones[i - 1].at < @milestones[i].at }
  claim every accident in @accidents {
    accident.at < @baby.movements.size and habit_of(@baby.movements[accident.at]) == accident.habit
  }

  // No habit is noted twice.
  claim every later in 0..@accidents.size {
    every earlier in 0..later { @accidents[earlier].habit != @accidents[later].habit }
  }

  // Tricks come after the toe grab, and each is learned once, by a movement that showed it.
  claim @milestones.size == Skill.all.size or (@trick is none and @feats.is_empty())
  claim every feat in @feats {
    feat.at < @baby.movements.size and feat.trick.is_shown_by(@baby.movements[feat.at])
  }
  claim every later in 0..@feats.size {
    every earlier in 0..later { @feats[earlier].trick != @feats[later].trick }
  }

  // Nothing that comes later changes what was learned or noted, or on which movement.
  claim every method {
    @milestones[..old @milestones.size] == old @milestones
      and @feats[..old @feats.size] == old @feats
      and @accidents[..old @accidents.size] == old @accidents
  }

  // The choices are recorded in the order that they came.
  claim every choice in @choices {
    choice.moves <= @baby.movements.size
      and choice.cheers <= @baby.cheers.size
      and every i, cheer in @baby.cheers {
        if i < choice.cheers { cheer.after <= choice.moves } else { choice.moves <= cheer.after }
      }
  }
  claim every i in 1..@choices.size {
    @choices[i - 1].moves <= @choices[i].moves and @choices[i - 1].cheers <= @choices[i].cheers
  }

  // All of it follows from the moves, the times of the cheers and the choices, which is all that's
  // saved.
  claim follows_from_record(@choices, Progress {
    baby: @baby,
    milestones: @milestones,
    accidents: @accidents,
    trick: @trick,
    feats: @feats,
  })

pub fn Game.new() -> Game {
  claim identical(result.baby, Baby())
  claim result.milestones.is_empty() and result.accidents.is_empty()
  claim result.choices.is_empty() and result.trick is none and result.feats.is_empty()

  Game { baby: Baby(), milestones: [], accidents: [], choices: [], trick: none, feats: [] }
}

// What these would do to a baby with nobody watching it.
spec fn after_making(baby: Baby, movement: Movement) -> Baby {
  require movement.from == baby.pose()

  var alone = baby
  alone.make(movement)
  alone
}

spec fn after_a_cheer(baby: Baby) -> Baby {
  var alone = baby
  alone.cheer()
  alone
}

// The skill that's being taught, or none once they're all learned.
pub fn Game.lesson(self) -> Skill? { Skill.all.get(@milestones.size) }

pub fn Game.goal(self) -> Goal {
  // The chosen trick takes the lesson's place. With none, a graduate goes on with the toe grab.
  claim every trick: Trick { (result == :trick(trick)) == (@trick == trick) }
  claim if result is :skill(skill) { Int(skill) == min(@milestones.size, 4) }

  if @trick is some(trick) { :trick(trick) } else { :skill(@lesson() else :grab) }
}

pub fn Game.has_learned(self, goal: Goal) -> Bool {
  match goal {
    :skill(skill) => Int(skill) < @milestones.size
    :trick(trick) => @feats.any(feat => feat.trick == trick)
  }
}

pub fn Game.choose(edit self, trick: Trick?) {
  // Choosing never changes the baby, and learns and notes nothing.
  claim identical(self, Game { ..old self, choices: @choices, trick: @trick })
  claim @trick == if @milestones.size == 5 { trick } else { none }
  claim @choices
    == old @choices + [Choice { moves: @baby.movements.size, cheers: @baby.cheers.size, trick }]

  @choices.push(Choice { moves: @baby.movements.size, cheers: @baby.cheers.size, trick })
  @trick = if_on_offer(trick, @milestones)
}

// Only an edited save has a choice before the toe grab. It counts for nothing, since refusing it
// would mean playing back every save as it's read.
fn if_on_offer(trick: Trick?, milestones: [Milestone]) -> Trick? {
  if milestones.size == Skill.all.size { trick } else { none }
}

pub fn Game.make(edit self, movement: Movement) {
  require movement.from == @baby.pose()
  claim @baby.movements == old @baby.movements + [movement] and @baby.cheers == old @baby.cheers

  // Even the movement that passes a lesson earns the baby nothing unless it's cheered.
  claim every other: Movement {
    @baby.preferences.liking(other) <= old @baby.preferences.liking(other)
  }

  // The lesson or the trick makes no difference to the baby.
  claim identical(@baby, after_making(old @baby, movement))

  // A lesson is passed by the first movement that shows its skill once the knack is 60%.
  claim if Skill.all.get(old @milestones.size) is some(skill)
      and skill.is_shown_by(movement)
      and percent(knack(old @baby.preferences, :skill(skill))) >= 60 {
    @milestones == old @milestones + [Milestone { skill, at: old @baby.movements.size }]
  } else {
    @milestones == old @milestones
  }

  // So is a trick learned, if it's the one that's chosen as the movement lands.
  claim if old @trick is some(trick)
      and (every feat in old @feats { feat.trick != trick })
      and trick.is_shown_by(movement)
      and percent(knack(old @baby.preferences, :trick(trick))) >= 60 {
    @feats == old @feats + [Feat { trick, at: old @baby.movements.size }]
  } else {
    @feats == old @feats
  }

  claim @accidents == old @accidents and @choices == old @choices and @trick == old @trick

  spec moves = @baby.movements.map(it => it.move)
  spec cheers = @baby.cheers.map(it => Int(it.after))
  watch_movement(edit @baby, edit @milestones, edit @feats, @trick, movement)

  // Playing back the longer record ends with this very movement.
  prove @baby.movements.map(it => it.move) == moves + [movement.move]
  prove cheers.last() != moves.size + 1
  prove played_back(moves, cheers, @choices) is some(before)
    and identical(
      played_back(moves + [movement.move], cheers, @choices),
      then_moved(before, movement.move),
    )
}

fn watch_movement(
  edit baby: Baby,
  edit milestones: List<Milestone>,
  edit feats: List<Feat>,
  chosen: Trick?,
  movement: Movement,
) {
  at = baby.movements.size
  if Skill.all.get(milestones.size) is some(skill) and passes(baby, movement, :skill(skill)) {
    milestones.push(Milestone { skill, at })
  }

  if chosen is some(trick)
      and feats.all(feat => feat.trick != trick)
      and passes(baby, movement, :trick(trick)) {
    feats.push(Feat { trick, at })
  }

  baby.make(movement)
}

fn passes(baby: Baby, movement: Movement, goal: Goal) -> Bool {
  goal.is_shown_by(movement) and percent(knack(baby.preferences, goal)) >= pass_mark
}

pub fn Game.cheer(edit self) -> ignorable Cheer {
  claim @baby.movements == old @baby.movements and @baby.cheers == old @baby.cheers + [result]
  claim identical(@baby, after_a_cheer(old @baby)) and @milestones == old @milestones
  claim @choices == old @choices and @trick == old @trick and @feats == old @feats

  // A habit is noted when a cheer credits it and leaves its chance at 60%.
  spec credited = result.after - result.points.size
  claim every accident in @accidents[old @accidents.size..] {
    credited <= accident.at and @baby.preferences.chance(@baby.movements[accident.at]) >= 0.6
  }

  // But what's taught on purpose is no accident.
  claim if @trick is some(trick) {
    every accident in @accidents[old @accidents.size..] {
      not trick.is_closer_after(@baby.movements[accident.at])
    }
  }

  claim every movement in @baby.movements[credited..] {
    is_on_purpose = @trick is some(trick) and trick.is_closer_after(movement)
    if habit_of(movement) is some(habit)
        and @baby.preferences.chance(movement) >= 0.6
        and not is_on_purpose {
      any accident in @accidents { accident.habit == habit }
    }
  }

  watch_cheer(edit @baby, edit @accidents, @trick)
}

fn watch_cheer(edit baby: Baby, edit accidents: List<Accident>, chosen: Trick?) -> ignorable Cheer {
  cheer = baby.cheer()
  for at in cheer.after - cheer.points.size..cheer.after {
    note_accident(edit accidents, baby, chosen, at)
  }

  cheer
}

fn note_accident(edit accidents: List<Accident>, baby: Baby, chosen: Trick?, at: Size) {
  movement = baby.movements[at]
  habit = habit_of(movement) else return
  if chosen is some(trick) and trick.is_closer_after(movement) { return }
  is_new = accidents.all(accident => accident.habit != habit)
  if is_new and baby.preferences.chance(movement) >= habit_chance {
    accidents.push(Accident { habit, at })
  }
}
