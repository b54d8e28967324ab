// What the grown-up is after: a lesson's skill, or a party trick in its place.
import ../baby/body { Movement }
import ./habits { habit_of }
import ./skills { Skill }
import ./tricks { Trick }

pub type Goal = skill(Skill) | trick(Trick)

pub fn Goal.noun(self) -> Str {
  match self {
    :skill(skill) => skill.noun
    :trick(trick) => trick.noun
  }
}

// How many movements the baby is allowed for it, starting from lying flat.
pub fn Goal.within(self) -> Int {
  match self {
    :skill(skill) => skill.within
    :trick(_) => 20
  }
}

pub fn Goal.is_shown_by(self, movement: Movement) -> Bool {
  claim if self is :skill(skill) { result == skill.is_shown_by(movement) }
  claim if self is :trick(trick) { result == (movement.to() == trick.pose()) }

  match self {
    :skill(skill) => skill.is_shown_by(movement)
    :trick(trick) => trick.is_shown_by(movement)
  }
}

// Every skill is on the way to the toes, so a lesson goes by those.
pub fn Goal.is_closer_after(self, movement: Movement) -> Bool {
  claim if self is :skill(_) { result == (habit_of(movement) is none) }
  claim if self is :trick(trick) { result == trick.is_closer_after(movement) }

  match self {
    :skill(_) => habit_of(movement) is none
    :trick(trick) => trick.is_closer_after(movement)
  }
}

// What the page calls a movement while this is the goal.
pub fn Goal.name_of(self, movement: Movement) -> Str {
  match self {
    :trick(trick) if trick.is_shown_by(movement) => trick.label
    else => skills.name_of(movement)
  }
}
