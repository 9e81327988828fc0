// The band: a sleepy waltz, a chime as motes take their seats, a fanfare for each full hoop, and
// the cat's purr. Notes are given in semitones above middle C.
import browser
import math { pi }
import storage
import ./game

const middle_c = 261.63
const beat_ms = 400
const beat_seconds = F64(beat_ms) / 1000.0

table Chord   | bass: Int | tenor: Int | alto: Int {
  tonic       | -12       | 4          | 7
  subdominant | -7        | 5          | 9
  dominant    | -17       | 2          | 5
}

const waltz = [
  (Chord.tonic, [16, 15, 16]),
  (Chord.tonic, [19, 16, 12]),
  (Chord.dominant, [14, 13, 14]),
  (Chord.dominant, [17, 14, 11]),
  (Chord.tonic, [12, 16, 19]),
  (Chord.subdominant, [21, 20, 21]),
  (Chord.dominant, [19, 17, 14]),
  (Chord.tonic, [12, 7, 12]),
]

const chimes = [24, 26, 28, 31, 33, 36]
const fanfare = [7, 12, 16, 19, 16, 19, 24]

// A purr is a roll of short pulses. The upper note is for a phone, which can't sound the lower one.
const purr = [-19, 1]
const purr_pulses = 24
const pulse_seconds = 0.04

// If this can't be saved it lasts for the visit, and Stet's notice would only cover the tickets.
live muting = storage.slot("is_muted", false, shows_notice: false)
pub live is_muted = @muting.value

live is_playing = game.phase == :performance and not @is_muted
live seated = game.show.troupe.acts.sum(act => act.seated())
live hoops_filled = game.show.troupe.hoops_filled()
live purred_at = game.show.cat.purred_at

// A browser allows sound only after a click or a key press, so this is made for the first note.
var audio: AudioContext? = none

pub fn toggle() { @muting.set(not @is_muted) }

fn play(note: Int, loudness: F64, seconds: F64, delay: F64 = 0.0) {
  if not @is_playing { return }
  if @audio is none and window.supports("AudioContext") { @audio = AudioContext() }
  context = @audio else return
  start = context.current_time + delay
  tone = OscillatorNode(context, frequency: middle_c * (F64(note) / 12.0).exp2(), type: :triangle)
  volume = GainNode(context, gain: 0)
  volume.gain.set_value_at_time(0, start)
  volume.gain.linear_ramp_to_value_at_time(loudness, start + 0.015)
  volume.gain.exponential_ramp_to_value_at_time(0.0005, start + seconds)
  tone.connect(volume)
  volume.connect(context.destination)
  tone.start(start)
  tone.stop(start + seconds)
}

fn play_bar(chord: Chord, tune: [Int]) {
  play(chord.bass, 0.09, 0.7)
  for beat in [1.0, 2.0] {
    for note in [chord.tenor, chord.alto] { play(note, 0.025, 0.3, delay: beat * beat_seconds) }
  }

  // The tune swells as the cat warms.
  loudness = 0.008 + 0.04 * game.show.cat.warmth()
  for beat, note in tune { play(note, loudness, 0.8, delay: F64(beat) * beat_seconds) }
}

task play_waltz {
  run while @is_playing

  loop {
    for (chord, tune) in waltz {
      play_bar(chord, tune)
      await sleep(Duration.from_ms(3 * beat_ms))
    }
  }
}

task ring_chimes {
  restart on @seated

  if @seated > 0 { play(chimes[@seated % chimes.size], 0.014, 0.35) }
}

task sound_fanfare {
  restart on @hoops_filled

  if @hoops_filled == 0 { return }
  for step, note in fanfare { play(note, 0.1, 0.9, delay: F64(step) * 0.11) }
}

task sound_purr {
  restart on @purred_at

  if @purred_at is none { return }
  for pulse in 0..purr_pulses {
    swell = (pi * (F64(pulse) + 0.5) / F64(purr_pulses)).sin()
    for note in purr {
      play(note, 0.04 + 0.14 * swell, 1.5 * pulse_seconds, delay: F64(pulse) * pulse_seconds)
    }
  }
}
