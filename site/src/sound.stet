// The game's sounds, which are all made from short tones.
import storage

import ./slide { Incident }
import ./speaker { Speaker, Tone }
import ./stored

live muting = storage.slot(stored.muted_key, false, shows_notice: false)
pub live is_muted = @muting.value
pub live is_unsaved = @muting.has_failed

pub fn toggle() { @muting.set(not @is_muted) }

// A browser allows sound only after a press, so call this from one.
pub fn wake() { Speaker.wake() }

pub fn incident(what: Incident) {
  match what {
    :launch => launch()
    :knock(_, _, speed) => knock(speed)
    :fall => fall()
  }
}

fn launch() {
  play(Tone { from: 210.0, to: 70.0, seconds: 0.16, volume: 0.3 })
}

fn knock(speed: F64) {
  volume = min(0.05 + speed / 2000.0, 0.35)
  play(Tone { from: 1900.0, to: 1400.0, seconds: 0.05, volume })
  play(Tone { from: 320.0, to: 180.0, seconds: 0.12, volume })
}

fn fall() {
  play(Tone { from: 380.0, to: 45.0, seconds: 0.6, volume: 0.35 })
}

pub fn twang() {
  play(Tone { from: 2600.0, to: 300.0, seconds: 0.05, volume: 0.2, is_buzzy: true })
  play(Tone { from: 150.0, to: 98.0, seconds: 0.7, volume: 0.1, is_buzzy: true })
  play(Tone { from: 156.0, to: 104.0, seconds: 0.9, volume: 0.35 })
}

// A richer prize rings higher, and a penalty buzzes.
pub fn count(value: Int) {
  if value > 0 {
    pitch = 523.25 * (1.0 + F64(value - 1) / 4.0)
    play(Tone { from: pitch, to: pitch, seconds: 0.5, volume: 0.2 })
  } else {
    play(Tone { from: 130.0, to: 80.0, seconds: 0.4, volume: 0.15, is_buzzy: true })
  }
}

// A major chord, for the end of a match.
pub fn fanfare() {
  for pitch in [392.0, 494.0, 587.0, 784.0] {
    play(Tone { from: pitch, to: pitch, seconds: 2.0, volume: 0.12 })
  }
}

fn play(tone: Tone) {
  if not @is_muted { Speaker.play(tone) }
}
