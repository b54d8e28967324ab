// The clock that has the baby pick a movement at each beat, for as long as it's awake.
import ../baby/baby { Baby }
import ./play
import ./rhythm { Beat }
import ./settings

pub var beat = first_beat()

// This has a name so that app.stet can tell it from code that drops a swing.
fn first_beat() -> Beat { Beat.at_rest() }

task wriggle {
  run while play.is_awake

  var last_frame = await Window.next_frame()
  loop {
    now = await Window.next_frame()

    // A hidden tab gets no frames, so a long gap counts as a short one.
    pass_time(min(now - last_frame, 100.0))
    last_frame = now
  }
}

// This file can see the lesson, so these claims keep it from favoring the goal.
fn pass_time(ms: F64) {
  // The dice aren't rolled again for a better answer.
  claim Baby.pick.calls.size <= 1
  claim every Baby.pick(baby) returned picked {
    identical(baby, play.game.baby) and @beat.swing == picked
  }

  // What was picked is never dropped or swapped, and is recorded once, when it lands.
  claim play.land.calls.size <= 1
  claim before play.land(movement) {
    old @beat.swing == movement and last Beat.advance returned some(_)
  }

  claim if old @beat.swing is some(movement) {
    play.land(movement) called or (@beat.swing == movement and Baby.pick never called)
  }

  if @beat.advance(ms) is some(movement) { play.land(movement) }
  if @beat.is_over(settings.pace) { @beat = Beat.begin(play.game.baby) }
}

pub fn linger(ms: F64) { @beat.linger(ms) }

// Drops any movement that's under way.
pub fn come_to_rest() { @beat = Beat.at_rest() }
