// How one cheer is shared among the movements that came before it.
import ./body { Movement }
import ./preferences { Points }

pub const full_charm = 10

pub type Charm = Int where 0 <= it <= full_charm

// The points for each unit of charm, starting with the most recent movement.
const shares = [10, 7, 4, 2]

// The movement that was made `back` movements before the latest one.
pub fn looking_back(movements: [Movement], back: Int) -> Movement {
  require 0 <= back < movements.size
  claim result == movements.reversed()[back]

  movements[movements.size - 1 - back]
}

// Returns the points for the latest movement, then for the one before it, and so on. Credit stops
// where the baby was in the same pose again, since two choices in one pose can't both get likelier.
pub fn share_out(movements: [Movement], charm: Charm) -> List<Points> {
  claim result.size <= min(4, movements.size)
  claim result.is_empty() == (charm == 0 or movements.is_empty())
  claim every back in 0..result.size { result[back] == shares[back] * charm }
  claim every back in 0..result.size {
    every later in 0..back {
      looking_back(movements, back).from != looking_back(movements, later).from
    }
  }

  // It stops early for no other reason.
  claim if 0 < result.size < min(4, movements.size) {
    any later in 0..result.size {
      looking_back(movements, later).from == looking_back(movements, result.size).from
    }
  }

  var points = List<Points>()
  if charm == 0 { return points }
  for back in 0..min(shares.size, movements.size) {
    pose = looking_back(movements, back).from
    if movements[movements.size - back..].any(later => later.from == pose) { break }
    points.push(shares[back] * charm)
  }

  points
}
