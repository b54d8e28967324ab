// The page's few sounds, which are all made of soft notes.
import browser
import ../baby/body { Movement }
import ../baby/credit { Charm, full_charm }
import ./settings

// A browser allows sound only after a click or a key press, so this is made for the first note.
var audio: AudioContext? = none

// Notes play through this, so unplugging it silences those that are ringing or still to come.
var output: GainNode? = none

// The notes of a pentatonic scale, in semitones above middle C.
const scale = [0, 2, 4, 7, 9, 12, 14, 16]

// The note rises with the limbs, so the way to the toes plays a rising tune.
pub fn land(movement: Movement) {
  pose = movement.to()
  note(scale[Int(pose.hip) + Int(pose.arm) + Int(pose.knee)], 0.05)
}

// A cheer loses its notes along with its charm.
pub fn cheer(charm: Charm) {
  if charm == 0 { return note(-12, 0.1) }
  for i in 0..(charm * 4).ceil_div(full_charm) {
    note([12, 16, 19, 24][i], 0.1, delay: F64(i) * 0.05)
  }
}

pub fn fanfare() {
  for i, pitch in [7, 12, 16, 19, 16, 19, 24] { note(pitch, 0.12, delay: F64(i) * 0.13) }
}

fn note(semitones: Int, loudness: F64, delay: F64 = 0.0) {
  // Each note is played if the sound is on, and never if it's off.
  claim Speaker.play.calls.size == if old settings.has_sound { 1 } else { 0 }

  if not settings.has_sound { return }
  if @audio is none and window.supports("AudioContext") { @audio = AudioContext() }
  Speaker.play(semitones, loudness, delay)
}

task fall_silent {
  run while not settings.has_sound

  Speaker.hush()
}

// A browser may suspend the sound at any time, and only lets it start again at a press. The notes
// that have piled up meanwhile would all play at once.
pub fn bring_back() {
  if settings.has_sound and Speaker.is_suspended() {
    Speaker.hush()
    Speaker.resume()
  }
}

// This is a port so that tests can listen.
pub port Speaker {
  play(semitones: Int, loudness: F64, delay: F64)
  hush()
  is_suspended() -> Bool
  resume()
}

pub data WebAudio {}

pub WebAudio is Speaker {
  fn play(self, semitones: Int, loudness: F64, delay: F64) {
    context = sound.audio else return
    start = context.current_time + delay
    tone =
      OscillatorNode(context, frequency: 261.63 * 2.0.pow(F64(semitones) / 12.0), type: :triangle)
    volume = GainNode(context, gain: 0.0)
    volume.gain.set_value_at_time(0.0, start)
    volume.gain.linear_ramp_to_value_at_time(loudness, start + 0.01)
    volume.gain.exponential_ramp_to_value_at_time(0.001, start + 0.4)
    tone.connect(volume)
    volume.connect(output_of(context))
    tone.start(start)
    tone.stop(start + 0.4)
  }

  fn hush(self) { unplug() }
  fn is_suspended(self) -> Bool { sound.audio is some(context) and context.state != :running }
  fn resume(self) { resume_audio() }
}

fn output_of(context: AudioContext) -> GainNode {
  if @output is some(output) { return output }
  fresh = GainNode(context)
  fresh.connect(context.destination)
  @output = fresh
  fresh
}

fn unplug() {
  if @output.take() is some(output) { output.disconnect() }
}

// A browser that refuses may never answer. Either way, the next press asks again.
action resume_audio() {
  restart if running

  context = @audio else return
  await context.resume() catch _ {}
}
