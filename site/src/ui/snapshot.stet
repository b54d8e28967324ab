// A small picture of one movement, with a ghost of where the limbs came from.
import ../baby/body { Movement }
import ./figure { Figure, Ghost, Mood }
import ./rig { stance_of }

pub view Snapshot(movement: Movement, mood: Mood = :curious) {
  <svg class="snapshot" viewBox="-228 -196 424 208" aria-hidden="true">
    <Ghost stance={stance_of(movement.from)}/>
    <Figure stance={stance_of(movement.to())} mood={mood}/>
  </svg>
}
