// When the baby moves. A movement swings into place, settles, and is held for the rest of the beat.
// It lands as the limbs first get there. Only then does it count as made, and can it be credited.
import ../baby/baby { Baby }
import ../baby/body { Movement, Pose }
import ./rig { Stance, stance_of }

const landing_ms = 150.0

// `overshoot` first reaches 1 at five elevenths of the way, so this makes that the landing.
const settled_ms = landing_ms * 11.0 / 5.0

pub table Pace | label: Str | beat_ms: F64 {
  drowsy       | "Drowsy"   | 1800.0
  wriggly      | "Wriggly"  | 1200.0
  wild         | "Wild"     | 800.0
}

// `elapsed_ms` is the time since the beat began. Other files can't set the swing, so it's always a
// movement that a baby picked.
pub type Beat {
  pub readonly swing: Movement?,
  landed: Movement? = none,
  elapsed_ms: F64,
  extra_ms: F64 = 0.0,
}
  claim every method except [advance] { @swing == old @swing }

pub fn Beat.at_rest() -> Beat {
  claim result.swing is none

  Beat { swing: none, elapsed_ms: 0.0 }
}

pub fn Beat.begin(baby: Baby) -> Beat { Beat { swing: baby.pick(), elapsed_ms: 0.0 } }

pub fn Beat.is_over(self, pace: Pace) -> Bool {
  @swing is none and @elapsed_ms >= pace.beat_ms + @extra_ms
}

// Returns the movement that landed in this time, if one did.
pub fn Beat.advance(edit self, ms: F64) -> Movement? {
  // A swing goes on as it was until it lands, and lands once.
  claim if result is none { @swing == old @swing } else { result == old @swing and @swing is none }

  // It lands as soon as 0.15 seconds have passed, and no sooner.
  claim identical(@elapsed_ms, old @elapsed_ms + ms)
  claim (result is not none) == (old @swing is not none and @elapsed_ms >= 150.0)

  @elapsed_ms += ms
  if @swing is not none and @elapsed_ms >= landing_ms {
    @landed = @swing.take()
    return @landed
  }

  none
}

// Holds the pose for this much longer.
pub fn Beat.linger(edit self, ms: F64) { @extra_ms += ms }

// How a baby whose last movement ended in this pose should be drawn.
pub fn Beat.stance(self, pose: Pose) -> Stance {
  if @elapsed_ms >= settled_ms { return stance_of(pose) }
  movement = (@swing else @landed) else return stance_of(pose)
  stance_of(movement.from).toward(stance_of(movement.to()), overshoot(@elapsed_ms / settled_ms))
}

// Goes from 0 to 1, a little too far and back, as a baby's limbs do.
fn overshoot(time: F64) -> F64 {
  left = time - 1.0
  1.0 + 2.2 * left * left * left + 1.2 * left * left
}
