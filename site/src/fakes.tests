// Stand-ins for the page's ports.
import ./speaker { Speaker, Tone }

// Stands in for the speaker. As in a browser, a tone that comes before it's woken is lost.
pub shared type Ear { pub is_awake: Bool = false, pub pitches: List<F64> = [] }

pub Ear is Speaker {
  fn wake(edit self) { @is_awake = true }

  fn play(edit self, tone: Tone) {
    if @is_awake { @pitches.push(tone.from) }
  }
}
