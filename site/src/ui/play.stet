// The state of the page, and everything that changes it.
import json { Json }
import storage
import widgets/toasts
import ../baby/baby { Cheer }
import ../baby/body { Movement }
import ../teaching/coach { Verdict, judge }
import ../teaching/diary { Diary, diary_of }
import ../teaching/game { Game }
import ../teaching/knack { likeliest_chain }
import ../teaching/skills { Skill }
import ./profile { Profile, Skin }
import ./rhythm { Beat }
import ./settings
import ./sound

// A baby who hears nothing for this many movements dozes off, so a forgotten tab doesn't wear away
// what it has learned.
const movements_before_dozing = 100

pub type Phase = newborn | awake | napping

// `saves` makes every save a change, so other tabs hear even one that only wakes the baby.
data SavedBaby { profile: Profile = Profile {}, diary: Diary = Diary {}, saves: Int = 0 }
SavedBaby is Json

// When another tab plays with the baby, this one follows along and stays out of the way.
live saved = storage.slot("baby", SavedBaby {}, on.outside_change: load())

pub var profile = @saved.value.profile
pub var game = saved_game()
pub var phase = resting_phase(@game)
pub var beat = Beat {}

// The latest cheer, for as long as it hangs in the air.
pub var echo: Cheer? = none
pub var verdict: Verdict? = none

var unattended_movements = 0

pub live name: Text = @profile.name()
pub live is_awake = @phase == :awake
pub live goal: Skill = @game.lesson() else :grab
pub live chain = likeliest_chain(@game.baby.preferences, @goal)

task wriggle {
  run while @is_awake

  var last_frame = await Window.next_frame()
  loop {
    now = await Window.next_frame()

    // A hidden tab gets no frames, so a long gap counts as a short one.
    if @beat.advance(min(now - last_frame, 100.0)) is some(movement) { land(movement) }
    if @beat.is_over(settings.pace) { @beat = Beat { swing: next_movement() } }
    last_frame = now
  }
}

fn next_movement() -> Movement {
  (pose, preferences) = (@game.baby.pose(), @game.baby.preferences)
  preferences.choose(pose, Random.below(preferences.total_weight(pose)))
}

fn land(movement: Movement) {
  lesson = @game.lesson()
  @game.make(movement)
  save()
  sound.land(movement)
  if lesson is some(skill) and @game.lesson() != skill { celebrate(skill) }
  @unattended_movements += 1
  if @unattended_movements >= movements_before_dozing { nap() }
}

// The baby holds the pose, which gives the player time to read the next lesson.
pub action celebrate(skill: Skill) {
  restart if running

  @beat.linger(2000.0)
  sound.fanfare()
  toasts.show("{@name} learned the {skill.noun}!", kind: :success)
  await sleep(2500ms)
}

// The big button cheers a baby who's awake, and wakes one who isn't.
pub fn press() {
  if @is_awake { cheer() } else { wake() }
}

fn cheer() {
  @unattended_movements = 0
  known_habits = @game.accidents.size
  shown = @chain
  heard = @game.cheer()
  for accident in @game.accidents[known_habits..] {
    toasts.show("New habit: {accident.habit.title}")
  }

  @verdict = judge(@game, heard, @beat.swing, shown)
  save()
  ring_out(heard)
}

action ring_out(heard: Cheer) {
  restart if running

  @echo = heard
  sound.cheer(heard.charm)
  await sleep(1100ms)
  @echo = none
}

pub fn wake() {
  @phase = :awake
  @unattended_movements = 0
  save()
  Window.focus("cheer")
}

pub fn nap() {
  if @is_awake { @phase = :napping }
  @verdict = none
}

pub fn rename(typed_name: Str) { @profile.typed_name = typed_name }
pub fn choose_skin(skin: Skin) { @profile.skin = skin }

pub fn start_over() {
  @profile = Profile { skin: @profile.skin }
  take_up(Game())
  save()
}

fn save() {
  @saved.set(SavedBaby { profile: @profile, diary: diary_of(@game), saves: @saved.value.saves + 1 })
}

fn load() {
  @profile = @saved.value.profile
  take_up(saved_game())
}

fn saved_game() -> Game { @saved.value.diary.replay() else Game() }

fn take_up(other: Game) {
  @game = other
  @phase = resting_phase(other)
  @beat = Beat {}
  @echo = none
  @verdict = none
}

fn resting_phase(of: Game) -> Phase {
  if of.baby.movements.is_empty() { :newborn } else { :napping }
}
