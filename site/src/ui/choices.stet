// The party tricks that a graduate can be taught, and the way back to just the toes.
import icons { Icon }
import ../baby/body { Pose }
import ../teaching/skills { holding_toes }
import ../teaching/tricks { Trick }
import ./focus
import ./play
import ./snapshot { Portrait }

pub view Choices() {
  // Space works these buttons for someone who has tabbed to one. After a click, it's for cheering.
  <div
    role="presentation"
    on.keydown={event.stop_propagation()}
    on.click={if event.click_count > 0 { focus.big_button_without_scrolling() }}
  >
    <h3>"Pick a party trick"</h3>
    <div id="choices" role="group" aria-label="Party tricks">
      <Option trick={none} label="Just the toes" pose={holding_toes}/>
      for trick in Trick.all {
        <Option trick={trick} label={trick.label} pose={trick.pose()}/>
      }
    </div>
  </div>
}

view Option(trick: Trick?, label: Str, pose: Pose) {
  <button class="plain" aria-pressed={play.game.trick == trick} on.click={play.choose(trick)}>
    <Portrait pose={pose}/>
    <span class="name">{label}</span>
    if trick is some(it) and play.game.has_learned(:trick(it)) {
      <span class="learned">
        <Icon name={icons.check}/><span class="sr-only">" (learned)"</span>
      </span>
    }
  </button>
}
