// The things that a baby can be taught by accident.
import ../baby/body { Hip, Move, Movement, Pose, all_poses }
import ../baby/preferences { Preferences }

// A movement has become a habit once the baby picks it this often in its pose.
pub const habit_chance = 0.6

pub table Habit | title: Str              | story: Str {
  thumb         | "The thumb break"       | "Stops whatever is going on to taste a thumb."
  telephone     | "The important call"    | "Puts a hand to one ear. It's probably the office."
  wave          | "The royal wave"        | "Draws back an outstretched arm to greet the crowd."
  plank         | "The plank"             | "Stretches out flat, like a very small ironing board."
  thump         | "The heel thump"        | "Drums on the rug. The neighbors know this one."
  drawbridge    | "The drawbridge"        | "Lowers both legs, with ceremony, for nobody."
  bicycle       | "The invisible bicycle" | "Pedals hard and gets nowhere."
  cancan        | "The can-can"           | "Flings both feet at the ceiling."
  hedgehog      | "The hedgehog"          | "Curls into a ball, with the toes so nearly in reach."
  flop          | "The dramatic flop"     | "Gives up on everything at once, and expects applause."
}

// README.md's table of habits.
spec fn counts_as(habit: Habit, move: Move, from: Pose) -> Bool {
  match habit {
    :thumb => move == :arm_in and from.arm == :ear
    :telephone => move == :arm_in and from.arm == :up
    :wave => move == :arm_in and from.arm == :out
    :plank => move == :straighten and from.hip == :flat
    :thump => move == :lower and from.hip == :low
    :drawbridge => move == :lower and from.hip is :high | :tucked
    :bicycle => move == :bend and from.hip == :low
    :cancan => move == :straighten and from.hip == :high
    :hedgehog => move == :bend and from.hip == :tucked
    :flop => move == :flop
  }
}

// How many movements the shortest way to the toes takes.
spec fn movements_to_go(pose: Pose) -> Int {
  legs = match (pose.hip, pose.knee) {
    (:flat, :straight) => 7
    (:flat, :bent) => 6
    (:low, :bent) => 5
    (:low, :straight) => 4
    (:high, :straight) => 3
    (:high, :bent) => 2
    (:tucked, :bent) => 1
    (:tucked, :straight) => 0
  }

  legs + 3 - Int(pose.arm)
}

// Every movement that leads away from the toes belongs to one habit.
pub fn habit_of(movement: Movement) -> Habit? {
  claim every habit: Habit {
    (result == habit) == counts_as(habit, movement.move, movement.from)
  }

  // No step toward the toes is ever called a habit, and every other movement is.
  claim (result is none) == (movements_to_go(movement.to()) < movements_to_go(movement.from))

  if movement.move != :arm_in { return leg_habit(movement.move, movement.from.hip) }
  match movement.from.arm {
    :out => :wave
    :up => :telephone
    :ear | :mouth => :thumb
  }
}

table leg_habit(move: Move, hip: Hip) -> Habit? {
  :straighten | :flat   => :plank
  :straighten | :high   => :cancan
  :bend       | :low    => :bicycle
  :bend       | :tucked => :hedgehog
  :lower      | :low    => :thump
  :lower      | _       => :drawbridge
  :flop       | _       => :flop
  _           | _       => none
}

// Whether there's still a pose in which the baby has this habit.
pub fn Habit.is_kept(self, preferences: Preferences) -> Bool {
  claim result == any movement: Movement {
    habit_of(movement) == self and preferences.chance(movement) >= 0.6
  }

  all_poses().flat_map(pose => pose.movements()).any(movement => {
    habit_of(movement) == self and preferences.chance(movement) >= habit_chance
  })
}
