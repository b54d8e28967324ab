// One baby's schooling. The game watches the baby and takes notes, but never steers it.
import ../baby/baby { Baby, Cheer }
import ../baby/body { Move, Movement }
import ./goals { Goal }
import ./habits { Habit, habit_chance, habit_of }
import ./knack { knack, percent }
import ./skills { Skill }

part proofs/history

// A skill is learned when the baby shows it while its knack is at least this percentage.
pub const pass_mark = 60

// In each of these, `at` is a position in the baby's record of movements.
pub data Milestone { skill: Skill, at: Size }
pub data Accident { habit: Habit, at: Size }

pub type Game {
  pub readonly baby: Baby,
  pub readonly milestones: List<Milestone>,
  pub readonly accidents: List<Accident>,
}
  // Skills are learned in order, and each note points to a movement that really was made.
  claim @milestones.size <= Skill.all.size
  claim every i, milestone in @milestones {
    milestone.skill == Skill.all[i]
      and milestone.at < @baby.movements.size
      and milestone.skill.is_shown_by(@baby.movements[milestone.at])
  }
  claim every i in 1..@milestones.size { @milestones[i - 1].at < @milestones[i].at }
  claim every accident in @accidents {
    accident.at < @baby.movements.size and habit_of(@baby.movements[accident.at]) == accident.habit
  }

  // No habit is noted twice.
  claim every later in 0..@accidents.size {
    every earlier in 0..later { @accidents[earlier].habit != @accidents[later].habit }
  }

  // All of it follows from the moves and the times of the cheers, which is all that's saved.
  claim follows_from_record(@baby, @milestones, @accidents)

pub fn Game.new() -> Game {
  claim identical(result.baby, Baby())
  claim result.milestones.is_empty() and result.accidents.is_empty()

  Game { baby: Baby(), milestones: [], accidents: [] }
}

// What these would do to a baby with nobody watching it.
spec fn after_making(baby: Baby, movement: Movement) -> Baby {
  require movement.from == baby.pose()

  var alone = baby
  alone.make(movement)
  alone
}

spec fn after_a_cheer(baby: Baby) -> Baby {
  var alone = baby
  alone.cheer()
  alone
}

// The skill that's being taught, or none once they're all learned.
pub fn Game.lesson(self) -> Skill? { Skill.all.get(@milestones.size) }

pub fn Game.goal(self) -> Goal { :skill(@lesson() else :grab) }

pub fn Game.make(edit self, movement: Movement) {
  require movement.from == @baby.pose()
  claim @baby.movements == old @baby.movements + [movement] and @baby.cheers == old @baby.cheers

  // Even the movement that passes a lesson earns the baby nothing unless it's cheered.
  claim every other: Movement {
    @baby.preferences.liking(other) <= old @baby.preferences.liking(other)
  }

  // The lesson makes no difference to the baby.
  claim identical(@baby, after_making(old @baby, movement))

  // A lesson is passed by the first movement that shows its skill once the knack is 60%.
  claim if Skill.all.get(old @milestones.size) is some(skill)
      and skill.is_shown_by(movement)
      and percent(knack(old @baby.preferences, :skill(skill))) >= 60 {
    @milestones == old @milestones + [Milestone { skill, at: old @baby.movements.size }]
  } else {
    @milestones == old @milestones
  }

  claim @accidents == old @accidents

  watch_movement(edit @baby, edit @milestones, movement)
}

fn watch_movement(edit baby: Baby, edit milestones: List<Milestone>, movement: Movement) {
  passed = lesson_passed_by(movement, baby, Skill.all.get(milestones.size))
  baby.make(movement)
  if passed is some(skill) {
    milestones.push(Milestone { skill, at: baby.movements.size - 1 })
  }
}

fn lesson_passed_by(movement: Movement, baby: Baby, lesson: Skill?) -> Skill? {
  skill = try lesson
  if not skill.is_shown_by(movement) { return none }
  if percent(knack(baby.preferences, :skill(skill))) >= pass_mark { skill } else { none }
}

pub fn Game.cheer(edit self) -> ignorable Cheer {
  claim @baby.movements == old @baby.movements and @baby.cheers == old @baby.cheers + [result]
  claim identical(@baby, after_a_cheer(old @baby)) and @milestones == old @milestones

  // A habit is noted when a cheer credits it and leaves its chance at 60%, and stays noted.
  spec credited = result.after - result.points.size
  claim @accidents[..old @accidents.size] == old @accidents
  claim every accident in @accidents[old @accidents.size..] {
    credited <= accident.at and @baby.preferences.chance(@baby.movements[accident.at]) >= 0.6
  }

  claim every movement in @baby.movements[credited..] {
    if habit_of(movement) is some(habit) and @baby.preferences.chance(movement) >= 0.6 {
      any accident in @accidents { accident.habit == habit }
    }
  }

  watch_cheer(edit @baby, edit @accidents)
}

fn watch_cheer(edit baby: Baby, edit accidents: List<Accident>) -> ignorable Cheer {
  cheer = baby.cheer()
  for at in cheer.after - cheer.points.size..cheer.after { note_accident(edit accidents, baby, at) }

  cheer
}

fn note_accident(edit accidents: List<Accident>, baby: Baby, at: Size) {
  movement = baby.movements[at]
  habit = habit_of(movement) else return
  is_new = accidents.all(accident => accident.habit != habit)
  if is_new and baby.preferences.chance(movement) >= habit_chance {
    accidents.push(Accident { habit, at })
  }
}
