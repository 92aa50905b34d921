// Plays each tick's notes as the picture gets to it.
import browser
import storage
import ./game
import ./scene/pose { tick_at }
import ./tunes { Note, tune }

const seconds_a_beat = 0.11
const note_seconds = 0.35

live muting = storage.slot("muted", false)
live tick = tick_at(game.trip, game.time)

pub live is_muted = @muting.value

var last_heard = 0
var audio: AudioContext? = none

pub fn toggle() { @muting.set(not @is_muted) }

task accompany {
  restart on @tick

  // Coming back to a trip jumps to its last tick, which has been heard already.
  is_new = @tick > @last_heard and game.is_moving
  @last_heard = @tick
  if not is_new or @is_muted or game.screen != :store { return }
  for note in tune(game.trip.frames[@tick - 1], game.trip.frames[@tick]) { play(note) }
}

fn play(note: Note) {
  // A browser only allows sound after a click or a key press, so this waits for the first note.
  if @audio is none and window.supports("AudioContext") { @audio = AudioContext() }
  context = @audio else return
  start = context.current_time + F64(note.beat) * seconds_a_beat
  frequency = 261.63 * (2.0).pow(F64(note.pitch) / 12.0)
  tone = OscillatorNode(context, frequency: frequency, type: :triangle)
  volume = GainNode(context)
  volume.gain.set_value_at_time(0.05, start)
  volume.gain.exponential_ramp_to_value_at_time(0.001, start + note_seconds)
  tone.connect(volume)
  volume.connect(context.destination)
  tone.start(start)
  tone.stop(start + note_seconds)
}
