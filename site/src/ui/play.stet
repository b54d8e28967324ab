// The baby that's on the page, and what its movements and the player's presses do to it.
import widgets/toasts
import ../baby/baby { Baby, Cheer }
import ../baby/body { Movement }
import ../teaching/coach { Verdict, cheer_and_judge, way_there }
import ../teaching/game { Game }
import ../teaching/goals { Goal }
import ../teaching/tricks { Trick }
import ./focus
import ./profile { Profile, Skin }
import ./rhythm { Beat }
import ./saving { save }
import ./sound
import ./warnings
import ./whole_baby { WholeBaby }
import ./wriggling

// A baby who hears nothing for this many movements dozes off, so a forgotten tab doesn't wear away
// what it has learned.
const movements_before_dozing = 100

// No press cheers for this long after a waking, so a double click teaches nothing.
const time_to_stir = 500ms

pub type Phase = newborn | awake(since: MonotonicTime) | napping

pub var profile = saving.latest.profile
pub var game = saving.latest_game()
pub var phase = resting_phase(@game)

// The latest cheer, for as long as it hangs in the air.
pub var echo: Cheer? = none
pub var verdict: Verdict? = none

var unattended_movements = 0

pub fn whole_baby() -> WholeBaby { WholeBaby { profile: @profile, game: @game } }

pub live name: Text = @profile.name()
pub live is_awake = @phase is :awake(_)
pub live goal = @game.goal()
pub live way = way_there(@game)

pub fn land(movement: Movement) {
  claim Game.make.calls.size == 1 and Game.make(_, movement) called
  claim after Game.make returned _ { save called }

  aim = @game.goal()
  was_learned = @game.has_learned(aim)
  @game.make(movement)
  save()
  sound.land(movement)
  if @game.has_learned(aim) and not was_learned { celebrate(aim) }
  @unattended_movements += 1
  if @unattended_movements >= movements_before_dozing { nap() }
}

// The baby holds the pose, which gives the player time to read the next lesson.
pub action celebrate(learned: Goal) {
  restart if running

  wriggling.linger(2000.0)
  sound.fanfare()
  toasts.show("{@name} learned the {learned.noun()}!", kind: :success)
  await sleep(2500ms)
}

// The big button wakes a baby who isn't awake, and cheers one who has had time to stir.
pub fn press() {
  claim if old @phase is :awake(since) {
    last Clock.monotonic returned now
      and Game.cheer.calls.size == if now - since >= 500ms { 1 } else { 0 }
  } else {
    Game.cheer never called
  }

  claim after Game.cheer returned _ { save called }

  // A press that comes too soon doesn't start the half second again.
  claim (wake called) == (old @phase is not :awake(_))

  // A press never hurries a movement into the record, where it would be credited, or drops one.
  claim Game.make never called and Baby.pick never called and Beat.at_rest never called

  at_the_press = @phase
  sound.bring_back()
  match at_the_press {
    :awake(since) => if Clock.monotonic() - since >= time_to_stir { cheer() }
    else => wake()
  }
}

fn cheer() {
  @unattended_movements = 0

  // The player is back, and this cheer's notices may need the room.
  warnings.dismiss_all()
  known_habits = @game.accidents.size
  (heard, judged) = cheer_and_judge(edit @game, wriggling.beat.swing)
  for accident in @game.accidents[known_habits..] {
    toasts.show("New habit: {accident.habit.title}")
  }

  @verdict = judged
  save()
  ring_out(heard)
}

action ring_out(heard: Cheer) {
  restart if running

  @echo = heard
  sound.cheer(heard.charm)
  await sleep(1100ms)
  @echo = none
}

pub fn wake() {
  // Each waking has a half second of its own, and leaves the baby's timing alone.
  claim save called
  claim before save() {
    last Clock.monotonic returned now
      and @phase == :awake(now)
      and identical(wriggling.beat, old wriggling.beat)
  }

  was_newborn = @phase == :newborn
  @phase = :awake(Clock.monotonic())
  saving.forget_unreadable()
  @unattended_movements = 0
  save()

  // A newborn's button may be hidden until play starts, and has to be brought into view.
  if was_newborn {
    focus.big_button_and_scroll_to_it()
  } else {
    focus.big_button_without_scrolling()
  }
}

pub fn nap() {
  if @is_awake { @phase = :napping }
  @verdict = none
}

pub fn choose(trick: Trick?) {
  claim Game.choose.calls.size == 1 and Game.choose(_, trick) called
  claim after Game.choose returned _ { save called }

  // A choice is nothing to the baby, awake or asleep, or to a movement that's under way.
  claim Game.cheer never called and Game.make never called and Baby.pick never called
  claim Beat.advance never called and Beat.at_rest never called
  claim wake never called and nap never called
  claim before save() {
    @phase == old @phase
      and @unattended_movements == old @unattended_movements
      and identical(wriggling.beat, old wriggling.beat)
      and @verdict is none
  }

  @game.choose(trick)
  @verdict = none
  save()
}

pub fn rename(typed_name: Str) {
  @profile.typed_name = typed_name
  save()
}

pub fn choose_skin(skin: Skin) {
  @profile.skin = skin
  save()
}

// Puts another baby on the rug, who isn't awake. It's up to the caller to save it.
pub fn swap_baby(other: WholeBaby) {
  @profile = other.profile
  @game = other.game
  @phase = resting_phase(other.game)
  wriggling.come_to_rest()
  @echo = none
  @verdict = none
}

fn resting_phase(of: Game) -> Phase {
  if of.baby.movements.is_empty() { :newborn } else { :napping }
}
