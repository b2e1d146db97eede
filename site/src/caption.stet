// The line under the table, which says what's happening.
import ./play
import ./words

pub view Caption() {
  <footer>
    <p role="status">
      if play.shooter is some(side) {
        <strong class={side.name}>"{side.title}’s shot"</strong>
        <span>{words.advice(play.game, side)}</span>
      }
    </p>
  </footer>
}
