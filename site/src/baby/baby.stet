// The baby, who wriggles and is cheered. Nothing in this folder knows what the player is after.
import ./body { Movement, Pose, lying_flat }
import ./credit { Charm, full_charm, looking_back, share_out }
import ./preferences {
  Points, Preferences, gaining_on_rivals_is_likelier, highest_liking, is_likelier, weights_fit,
}

const charm_per_cheer = 3
const charm_per_quiet_movement = 2

// `after` is how many movements had been made, and `points` is what the last few of those got,
// starting with the most recent.
pub data Cheer { after: Size, charm: Charm, points: List<Points> }

pub type Baby {
  pub readonly preferences: Preferences,
  pub readonly charm: Charm,
  pub readonly movements: List<Movement>,
  pub readonly cheers: List<Cheer>,
}
  // The record has no gaps: each movement starts where the one before it ended.
  claim every i in 0..@movements.size {
    @movements[i].from == if i == 0 { lying_flat } else { @movements[i - 1].to() }
  }
  claim every cheer in @cheers { cheer.points.size <= cheer.after <= @movements.size }

  // The cheers are recorded in the order that they came.
  claim every later in 0..@cheers.size {
    every earlier in 0..later { @cheers[earlier].after <= @cheers[later].after }
  }

  // However long the game, no liking grows too large for the dice. That's because the last four
  // movements always have room for all the credit that could still reach them.
  claim @preferences.are_at_most(highest_liking)
  claim every back in 0..min(4, @movements.size) {
    @preferences.liking(looking_back(@movements, back)) + most_to_come(@charm, back)
      <= highest_liking
  }

// Cheers in a row can spend all the charm, and each quiet movement is worth up to 70 points more.
spec fn most_to_come(charm: Int, back: Int) -> Int {
  10 * (charm + max(0, charm - 3) + max(0, charm - 6) + max(0, charm - 9)) + 70 * (3 - back)
}

pub fn Baby.new() -> Baby {
  claim every movement: Movement { result.preferences.liking(movement) == 0 }
  claim result.movements.is_empty() and result.cheers.is_empty() and result.charm == 10

  Baby { preferences: Preferences(), charm: full_charm, movements: [], cheers: [] }
}

pub fn Baby.pose(self) -> Pose { @movements.last()?.to() else lying_flat }

// The baby's next movement. The dice are rolled here, where nothing knows the lesson.
pub fn Baby.pick(self) -> Movement {
  // There's one roll, over the whole of the pose's weight, and the baby does what that roll says.
  claim Random.below.calls.size == 1
  claim every Random.below(sides) returned roll {
    sides == @preferences.total_weight(@pose()) and result == @preferences.choose(@pose(), roll)
  }

  // The baby can always move, and a browser's numbers hold the roll exactly.
  claim never panics
  claim before Random.below(sides) { 0 < sides < 1 << 53 }

  pose = @pose()
  proof weights_fit(@preferences, pose)
  @preferences.choose(pose, Random.below(@preferences.total_weight(pose)))
}

fn Baby.was_just_cheered(self) -> Bool { @cheers.last()?.after == @movements.size }

pub fn Baby.make(edit self, movement: Movement) {
  require movement.from == @pose()
  claim @movements == old @movements + [movement] and @cheers == old @cheers

  // Moving never raises a liking, so no cheer can reach a movement that comes after it.
  claim every other: Movement { @preferences.liking(other) <= old @preferences.liking(other) }

  // Only the liking that was used wears off.
  claim every other: Movement {
    other == movement or @preferences.liking(other) == old @preferences.liking(other)
  }

  spec was = old @preferences.liking(movement)
  claim was - @preferences.liking(movement)
    == if is_in_circles(old @movements, movement) {
      was / 3
    } else {
      max(was * 2 / 100, (was - 300) / 3)
    }

  // Charm only comes back when a movement has gone by without a cheer.
  claim if (old @cheers).any(cheer => cheer.after == old @movements.size) {
    @charm == old @charm
  } else {
    @charm == min(10, old @charm + 2)
  }

  if not @was_just_cheered() { @charm = min(full_charm, @charm + charm_per_quiet_movement) }
  @preferences.wear_off(movement, is_in_circles(@movements, movement))
  @movements.push(movement)
}

// Whether the baby is going back and forth, or has made this movement already since it last lay
// flat.
fn is_in_circles(made: [Movement], next: Movement) -> Bool {
  spec is_back_and_forth = made.size >= 2 and made[made.size - 2] == next
  spec is_a_repeat = any at in 0..made.size {
    made[at] == next and every since in at..made.size { made[since].from != lying_flat }
  }

  claim result == (is_back_and_forth or is_a_repeat)

  if made.size >= 2 and looking_back(made, 1) == next { return true }
  if next.from == lying_flat { return false }
  last_flat = made.find_last_where(movement => movement.from == lying_flat) else 0
  made[last_flat..].has(next)
}

pub fn Baby.cheer(edit self) -> ignorable Cheer {
  claim @movements == old @movements and @cheers == old @cheers + [result]
  claim result.after == @movements.size and result.charm == old @charm

  // The most recent movement gets the most, and gets something unless the charm has run out.
  claim result.points.is_empty() == (old @charm == 0 or @movements.is_empty())
  claim every back in 0..result.points.size {
    result.points[back] > 0 and (back == 0 or result.points[back] < result.points[back - 1])
  }

  // With full charm that's 100, 70, 40 and 20. It stops short only at a pose that it has credited.
  claim result.points.size <= 4
  claim every back in 0..result.points.size {
    result.points[back] * 10 == [100, 70, 40, 20][back] * old @charm
  }

  claim if 0 < result.points.size < min(4, @movements.size) {
    any back in 0..result.points.size {
      looking_back(@movements, back).from == looking_back(@movements, result.points.size).from
    }
  }

  // The points go to those very movements, in the poses where they happened.
  claim every back in 0..result.points.size {
    movement = looking_back(@movements, back)
    @preferences.liking(movement) == old @preferences.liking(movement) + result.points[back]
  }

  // The other movements from those poses lose half as much.
  claim every back in 0..result.points.size {
    credited = looking_back(@movements, back)
    every rival: Movement {
      if rival.from == credited.from and rival != credited {
        @preferences.liking(rival)
          == max(0, old @preferences.liking(rival) - result.points[back] / 2)
      }
    }
  }

  // The likings of every other pose are left alone.
  claim every other: Movement {
    if every back in 0..result.points.size { looking_back(@movements, back).from != other.from } {
      @preferences.liking(other) == old @preferences.liking(other)
    }
  }

  // Each movement that's credited really is likelier than it was.
  claim every back in 0..result.points.size {
    is_likelier(@preferences, old @preferences, looking_back(@movements, back))
  }

  // Nothing gains but the last four movements that the baby has already made.
  claim every movement: Movement {
    if @preferences.liking(movement) > old @preferences.liking(movement) {
      any back in 0..min(4, @movements.size) { looking_back(@movements, back) == movement }
    }
  }

  // Four cheers with no quiet movement among them use up all the charm.
  claim @charm == max(0, old @charm - 3)

  cheer = Cheer { after: @movements.size, charm: @charm, points: share_out(@movements, @charm) }
  for back, points in cheer.points { @preferences.reward(looking_back(@movements, back), points) }
  prove every back in 0..cheer.points.size {
    is_likelier(@preferences, old @preferences, looking_back(@movements, back))
  } by {
    gaining_on_rivals_is_likelier(@preferences, old @preferences, looking_back(@movements, back))
  }

  @charm = max(0, @charm - charm_per_cheer)
  @cheers.push(cheer)
  cheer
}
