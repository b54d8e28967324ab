// The nursery, with the baby wriggling on the rug.
import ../baby/baby { Cheer }
import ../teaching/coach { unsteady_step, wanted_goal }
import ../teaching/skills { holding_toes }
import ./confetti { Confetti }
import ./figure { Figure, Ghost, GhostArm, Mood }
import ./play
import ./rig { stance_of }
import ./room { Room }
import ./wriggling

const cheer_words: List<Text> = ["Yay!", "Hooray!", "Clever you!", "Yes!", "Wow!", "Look at you!"]

live pose = play.game.baby.pose()

live mood: Mood = match play.echo {
  _ if not play.is_awake => :asleep
  some(cheer) if cheer.charm >= 7 => :delighted
  some(cheer) if cheer.charm >= 3 => :pleased
  some(_) => :unimpressed
  none if @pose == holding_toes or play.celebrate.running => :delighted
  none if play.game.baby.charm == 0 => :unimpressed
  none => :curious
}

pub view Stage() {
  <div class="stage">
    <svg viewBox="0 0 800 440" role="img" aria-label="{play.name}, lying on a rug">
      <Room/>
      <g id="baby" transform="translate(432 374) scale(1.32)">
        if play.is_awake and play.way.last() is some(last) {
          <Ghost stance={stance_of(last.movement.to())}/>
        }
        <Figure stance={wriggling.beat.stance(@pose)} mood={@mood}/>
        // Once the baby's own hand is there, it covers the shadow's, as its other limbs do.
        if play.is_awake
            and play.game.trick is some(trick)
            and trick.arm == :mouth
            and @pose.arm != :mouth {
          <GhostArm stance={stance_of(trick.pose())}/>
        }
      </g>
      if not play.is_awake {
        <text class="snores" x="270" y="185">
          "z" <tspan dy="-18" font-size="36">"z"</tspan> <tspan dy="-24" font-size="48">"z"</tspan>
        </text>
      }
      if play.echo is some(cheer) {
        <Bubble key={play.game.baby.cheers.size} cheer={cheer} number={play.game.baby.cheers.size}/>
      }
      if play.celebrate.running { <Confetti/> }
    </svg>
    <div aria-live="polite">
      if play.is_awake { <Caption/> }
    </div>
  </div>
}

// Names the movement that a cheer would credit most.
view Caption() {
  live at = play.game.baby.movements.size - 1

  movement = play.game.baby.movements.last() else return

  if wanted_goal(play.game, @at) is some(wanted) {
    <p id="latest" class="wanted" key={@at}>"★ {wanted.name_of(movement)}! ★"</p>
  } else if unsteady_step(play.way, movement) is some(step) {
    <p id="latest" class="step" key={@at}>"☆ Step {step + 1}: {play.goal.name_of(movement)}"</p>
  } else {
    <p id="latest" key={@at}>{play.goal.name_of(movement)}</p>
  }
}

// The grown-up's voice, which gets smaller as it loses its charm.
view Bubble(cheer: Cheer, number: Int) {
  <g transform="translate(4 196) scale({0.5 + F64(cheer.charm) / 20.0})">
    <g class="bubble">
      <path d="M60-90H196A34 34 0 0 1 196-22H68L0 0L30-40A34 34 0 0 1 60-90Z"/>
      <text x="128" y="-47">{cheer_words[number % cheer_words.size]}</text>
    </g>
  </g>
}
