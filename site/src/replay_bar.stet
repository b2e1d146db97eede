// The line under the table during a replay, with its buttons.
import icons { Icon }

import ./play
import ./playback
import ./words

pub view ReplayBar() {
  replay = playback.replay else return

  <footer>
    <p role="status">
      <b>"Replay"</b>
      <strong class={replay.shooter()?.name}>{words.replay_step(play.series, replay)}</strong>
    </p>
    // A button that was really disabled would drop the focus at each end.
    <div class="row">
      <button
        class="step"
        aria-label="Step back"
        aria-disabled={replay.step() == 0}
        on.click={playback.back()}
      >
        <Icon name={icons.chevron_left}/>
      </button>
      <button
        class="step primary"
        aria-label="Step forward"
        aria-disabled={replay.game.turn() is none}
        autofocus
        on.click={playback.forward()}
      >
        <Icon name={icons.chevron_right}/>
      </button>
      <button on.click={close()}>"Close replay"</button>
    </div>
  </footer>
}

// The focus would otherwise go to Next game, where a second press would start it.
pub fn close() {
  playback.close()
  Window.focus("table")
}
