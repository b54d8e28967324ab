// How much the baby likes each movement in each pose, and how it chooses by that.
import ./body { Move, Movement, Pose }

pub type Points = Int where it >= 0

// With this liking, and none for its rivals, a movement is picked about 98 times in 100.
const plenty = 300

// Nothing clamps a liking to this. A Baby's claims show that wear keeps it there.
pub const highest_liking = 1600
const heaviest = weight_of(highest_liking)

pub type Preferences { likings: Map<Movement, Points> }

pub fn Preferences.new() -> Preferences {
  // A newborn has no leaning toward anything.
  claim every movement: Movement { result.liking(movement) == 0 }

  Preferences { likings: Map() }
}

pub fn Preferences.liking(self, movement: Movement) -> Points { @likings.get(movement) else 0 }

pub spec fn Preferences.are_at_most(self, limit: Int) -> Bool {
  every movement, _ in @likings { @liking(movement) <= limit }
}

// The fourth power lets two or three cheers make a movement dependable. With less, eight in a row
// would almost never hold together.
pub fn weight_of(liking: Points) -> Int {
  claim result > 0

  square = (100 + liking) * (100 + liking)
  square * square
}

// A move's chance in a pose is its share of that pose's total weight.
pub fn Preferences.weight(self, pose: Pose, move: Move) -> Int {
  // It depends on the liking alone, so no move has a head start.
  claim if pose.allows(move) {
    base = 100 + @liking(Movement { from: pose, move })
    result == base * base * base * base
  } else {
    result == 0
  }

  if pose.allows(move) { weight_of(@liking(Movement { from: pose, move })) } else { 0 }
}

pub fn Preferences.total_weight(self, pose: Pose) -> Int {
  claim result > 0 and result == Move.all.sum(move => @weight(pose, move))

  Move.all.sum(move => @weight(pose, move))
}

pub fn Preferences.chance(self, movement: Movement) -> F64 {
  F64(@weight(movement.from, movement.move)) / F64(@total_weight(movement.from))
}

// Lays the pose's moves end to end, each as long as its weight, and picks the one that the roll
// lands on.
pub fn Preferences.choose(self, pose: Pose, roll: Int) -> Movement {
  require 0 <= roll < @total_weight(pose)
  proved require @are_at_most(highest_liking)
  spec start = Move.all[..Int(result.move)].sum(move => @weight(pose, move))
  claim result.from == pose and start <= roll < start + @weight(pose, result.move)
  claim never panics

  proof weights_fit(self, pose)
  var end = 0
  for done, move in Move.all {
    invariant 0 <= end <= done * heaviest

    end += @weight(pose, move)
    if roll < end { return Movement { from: pose, move } }
  }

  panic("the roll is less than the total weight")
}

// The other movements from the same pose lose half as much, so a good cheer also mends a bad one.
pub fn Preferences.reward(edit self, movement: Movement, points: Points) {
  claim @liking(movement) == old @liking(movement) + points
  claim every other: Movement {
    if other.from != movement.from {
      @liking(other) == old @liking(other)
    } else {
      other == movement or @liking(other) == max(0, old @liking(other) - points / 2)
    }
  }

  for done, move in Move.all {
    invariant every other: Movement {
      was = old @liking(other)
      is_lowered = other.from == movement.from and other != movement and Int(other.move) < done
      @liking(other) == if is_lowered { max(0, was - points / 2) } else { was }
    }

    if move == movement.move or not movement.from.allows(move) { continue }
    rival = Movement { from: movement.from, move }
    @likings[rival] = max(0, @liking(rival) - points / 2)
  }

  @likings[movement] = @liking(movement) + points
}

// A favorite wears off a little each time it's used. It goes quickly if the baby is going in
// circles, and so does whatever it has beyond plenty. Otherwise a habit could trap the baby for
// good.
pub fn Preferences.wear_off(edit self, movement: Movement, is_in_circles: Bool) {
  spec was = old @liking(movement)
  claim was - @liking(movement)
    == if is_in_circles { was / 3 } else { max(was * 2 / 100, (was - 300) / 3) }
  claim every other: Movement { other == movement or @liking(other) == old @liking(other) }

  liking = @liking(movement)
  wear = if is_in_circles { liking / 3 } else { max(liking / 50, (liking - plenty) / 3) }
  @likings[movement] = liking - wear
}

// Whether the movement has a larger share of its pose's weight than it had before.
pub spec fn is_likelier(now: Preferences, before: Preferences, movement: Movement) -> Bool {
  (pose, move) = (movement.from, movement.move)
  now.weight(pose, move) * before.total_weight(pose)
    > before.weight(pose, move) * now.total_weight(pose)
}

pub proof fn weights_fit(preferences: Preferences, pose: Pose) {
  require preferences.are_at_most(highest_liking)
  claim every move: Move {
    not pose.allows(move) or preferences.liking(Movement { from: pose, move }) <= highest_liking
  }

  claim every move: Move { preferences.weight(pose, move) returns _ }
  claim every move: Move { 0 <= preferences.weight(pose, move) <= heaviest }
}

proof fn weight_grows(less: Points, more: Points) {
  claim if less < more { weight_of(less) < weight_of(more) }
}

proof fn share_grows(was: Int, rivals_were: Int, now: Int, rivals_now: Int) {
  require 0 < was < now and 0 < rivals_now <= rivals_were
  claim now * (was + rivals_were) > was * (now + rivals_now)
}

pub proof fn gaining_on_rivals_is_likelier(
  now: Preferences,
  before: Preferences,
  movement: Movement,
) {
  require now.liking(movement) > before.liking(movement)
  require every rival: Movement {
    if rival.from == movement.from and rival != movement {
      now.liking(rival) <= before.liking(rival)
    }
  }

  claim is_likelier(now, before, movement)

  pose = movement.from
  weight_grows(before.liking(movement), now.liking(movement))
  prove every move: Move {
    move == movement.move or now.weight(pose, move) <= before.weight(pose, move)
  } by {
    if pose.allows(move) {
      rival = Movement { from: pose, move }
      weight_grows(now.liking(rival), before.liking(rival))
    }
  }

  rivals_now = now.total_weight(pose) - now.weight(pose, movement.move)
  rivals_before = before.total_weight(pose) - before.weight(pose, movement.move)
  prove 0 < rivals_now <= rivals_before
  share_grows(
    before.weight(pose, movement.move),
    rivals_before,
    now.weight(pose, movement.move),
    rivals_now,
  )
}
