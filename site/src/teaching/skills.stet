// The five skills that lead up to the toe grab. Only the grown-up knows about these.
import ../baby/body { Move, Movement, Pose }

// `within` is how many movements the baby is allowed for it, starting from lying flat.
pub table Skill | label: Str | noun: Str  | within: Int {
  kick          | "Kick"     | "kick"     | 4
  flagpole      | "Flagpole" | "flagpole" | 6
  tuck          | "Tuck"     | "tuck"     | 10
  reach         | "Reach"    | "reach"    | 16
  grab          | "Toe grab" | "toe grab" | 20
}

pub const holding_toes = Pose { arm: :out, hip: :tucked, knee: :straight }

fn is_reaching(pose: Pose) -> Bool { pose.arm == :out and pose.hip == :tucked }

// README.md's table of skills, which goes by the move and the pose that it starts from.
spec fn counts_as(skill: Skill, move: Move, from: Pose) -> Bool {
  match (skill, move, from.arm, from.hip, from.knee) {
    (:kick, :straighten, :out, :tucked, _) => false
    (:kick, :straighten, _, :low | :high | :tucked, _) => true
    (:flagpole, :lift, _, :low, _) => true
    (:tuck, :lift, _, :high, _) => true
    (:reach, :arm_out, :up, :tucked, _) | (:reach, :lift, :out, :high, _) => true
    (:grab, :straighten, :out, :tucked, _) | (:grab, :arm_out, :up, :tucked, :straight) => true
    else => false
  }
}

pub fn Skill.is_shown_by(self, movement: Movement) -> Bool {
  claim result == counts_as(self, movement.move, movement.from)

  (from, to) = (movement.from, movement.to())
  match self {
    :kick => movement.move == :straighten and from.hip != :flat and to != holding_toes
    :flagpole => movement.move == :lift and to.hip == :high
    :tuck => movement.move == :lift and to.hip == :tucked
    :reach => is_reaching(to) and not is_reaching(from)
    :grab => to == holding_toes
  }
}

// The hardest skill that this movement shows.
pub fn skill_shown_by(movement: Movement) -> Skill? {
  Skill.all.last_where(skill => skill.is_shown_by(movement))
}

// What the page calls a movement.
pub fn name_of(movement: Movement) -> Str {
  if Skill.tuck.is_shown_by(movement) and Skill.reach.is_shown_by(movement) { return "Tuck, reach" }
  skill_shown_by(movement)?.label else movement.move.label
}
