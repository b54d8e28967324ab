// The nursery, with the baby wriggling on the rug.
import ./figure { Figure }
import ./play
import ./room { Room }

pub view Stage() {
  live pose = play.game.baby.pose()

  <div class="stage">
    <svg viewBox="0 0 800 440" role="img" aria-label="A baby lying on a rug">
      <Room/>
      <g id="baby" transform="translate(432 374) scale(1.32)">
        <Figure stance={play.beat.stance(@pose)} mood={:curious}/>
      </g>
    </svg>
  </div>
}
