// Small pictures of the baby.
import ../baby/body { Movement, Pose }
import ./figure { Figure, Ghost, Mood }
import ./rig { stance_of }

const frame = "-228 -196 424 208"

// One movement, with a ghost of where the limbs came from.
pub view Snapshot(movement: Movement, mood: Mood = :curious) {
  <svg class="snapshot" viewBox={frame} aria-hidden="true">
    <Ghost stance={stance_of(movement.from)}/>
    <Figure stance={stance_of(movement.to())} mood={mood}/>
  </svg>
}

pub view Portrait(pose: Pose) {
  <svg class="snapshot" viewBox={frame} aria-hidden="true">
    <Figure stance={stance_of(pose)} mood={:curious}/>
  </svg>
}
