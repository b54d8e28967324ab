// The state of the page, and everything that changes it.
import ../baby/baby { Cheer }
import ../baby/body { Movement }
import ../teaching/coach { Verdict, judge }
import ../teaching/game { Game }
import ../teaching/knack { likeliest_chain }
import ../teaching/skills { Skill }
import ./rhythm { Beat, Pace }

pub var name = "Pip"
pub var game = Game()
pub var beat = Beat {}
pub var pace = Pace.wriggly

// The latest cheer, for as long as it hangs in the air.
pub var echo: Cheer? = none
pub var verdict: Verdict? = none

pub live goal: Skill = @game.lesson() else :grab
pub live chain = likeliest_chain(@game.baby.preferences, @goal)

task wriggle {
  var last_frame = await Window.next_frame()
  loop {
    now = await Window.next_frame()

    // A hidden tab gets no frames, so a long gap counts as a short one.
    if @beat.advance(min(now - last_frame, 100.0)) is some(movement) { land(movement) }
    if @beat.is_over(@pace) { @beat = Beat { swing: next_movement() } }
    last_frame = now
  }
}

fn next_movement() -> Movement {
  (pose, preferences) = (@game.baby.pose(), @game.baby.preferences)
  preferences.choose(pose, Random.below(preferences.total_weight(pose)))
}

fn land(movement: Movement) { @game.make(movement) }

pub fn cheer() {
  heard = @game.cheer()
  @verdict = judge(@game, heard, @beat.swing)
  ring_out(heard)
}

action ring_out(heard: Cheer) {
  restart if running

  @echo = heard
  await sleep(1100ms)
  @echo = none
}
