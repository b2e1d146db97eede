// What makes the sounds. It's a port so that a test can listen.
import browser

// It glides between two pitches, in hertz, as it dies away.
pub data Tone { from: F64, to: F64, seconds: F64, volume: F64, is_buzzy: Bool = false }

// A tone is lost unless the speaker has been woken. A browser allows that only during a press.
pub port Speaker {
  wake()
  play(tone: Tone)
}

var audio: AudioContext? = none

pub data WebAudio {}

pub WebAudio is Speaker {
  fn wake(self) {
    if speaker.audio is none and window.supports("AudioContext") { speaker.audio = AudioContext() }
  }

  fn play(self, tone: Tone) {
    context = speaker.audio else return
    (start, end) = (context.current_time, context.current_time + tone.seconds)

    source = OscillatorNode(context, type: if tone.is_buzzy { :sawtooth } else { :triangle })
    source.frequency.set_value_at_time(tone.from, start)
    source.frequency.exponential_ramp_to_value_at_time(tone.to, end)
    fader = GainNode(context)
    fader.gain.set_value_at_time(tone.volume, start)
    fader.gain.exponential_ramp_to_value_at_time(0.001, end)

    source.connect(fader)
    fader.connect(context.destination)
    source.start(start)
    source.stop(end)
  }
}
