// The one button that the baby notices, and the charm that it has left.
import ../baby/credit { full_charm }
import ./play
import ./sound

pub view CheerButton() {
  // A click only comes when the press ends, which can be a whole movement too late. So a pointer
  // cheers as it goes down, and a click counts only if no pointer made it. But a phone may not let
  // the sound start again until the finger lifts. A held enter would click again at each repeat.
  <button
    id="cheer"
    class="cheer"
    aria-keyshortcuts="Space"
    on.pointerdown={if event.button == 0 { play.press() }}
    on.click={if event.click_count == 0 { play.press() } else { sound.bring_back() }}
    on.keydown={if event.key == "Enter" and event.repeat { event.prevent_default() }}
    on.keyup.space.prevent={}
  >
    if play.is_awake { "Cheer!" } else { "Wake up" }
  </button>
}

pub view CharmMeter() {
  live charm = play.game.baby.charm

  <div
    class="charm"
    role="meter"
    aria-label="Charm"
    aria-valuemin="0"
    aria-valuemax={full_charm}
    aria-valuenow={@charm}
  >
    <span>"Charm"</span>
    for heart in 0..full_charm / 2 { <Heart halves={(@charm - heart * 2).clamp(0, 2)}/> }
  </div>
}

view Heart(halves: Int) {
  <svg viewBox="-12 -11 24 22" aria-hidden="true">
    for half in 0..2 {
      <path
        class.full={half < halves}
        transform="scale({1 - half * 2} 1)"
        d="M0.3-5C-3-13-12-9-11-2C-10 3-4 7 0.3 10Z"
      />
    }
  </svg>
}
