// Stand-ins for the page's ports.
import ./seeds { Seeds }
import ./speaker { Speaker, Tone }

// Stands in for the speaker. As in a browser, a tone that comes before it's woken is lost.
pub shared type Ear { pub is_awake: Bool = false, pub pitches: List<F64> = [] }

pub Ear is Speaker {
  fn wake(edit self) { @is_awake = true }

  fn play(edit self, tone: Tone) {
    if @is_awake { @pitches.push(tone.from) }
  }
}

// Stands in for the page's luck. It gives `seed`, which then goes up by `step`.
pub shared type KnownSeeds { pub seed: Int, pub step: Int = 0 }

pub KnownSeeds is Seeds {
  fn next(edit self) -> Int {
    given = @seed
    @seed += @step
    given
  }
}

pub fn KnownSeeds.change_to(edit self, seed: Int) { @seed = seed }
