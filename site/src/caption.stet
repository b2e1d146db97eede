// The line under the table, which says what's happening.
import ./play
import ./words

pub view Caption() {
  <footer>
    <p role="status">
      if play.shooter is some(side) {
        <strong class={side.name}>{words.whose_shot(play.series, side)}</strong>
        <span>
          if play.is_computers_shot {
            "It’s lining one up…"
          } else {
            {words.advice(play.game, side)}
          }
        </span>
      } else if play.phase is :finished {
        <Verdict/>
      } else if play.seconds_fixed is not none {
        <strong>"Snap!"</strong>
      }
    </p>
    if play.phase is :finished {
      <div class="row">
        <button class="primary" autofocus on.click={play.next_game(play.new_table())}>
          "Next table"
        </button>
        <button on.click={play.next_game(play.game.tokens)}>"Same table again"</button>
      </div>
    }
  </footer>
}

view Verdict() {
  live red = play.bands.score(:red, play.game.tokens)
  live blue = play.bands.score(:blue, play.game.tokens)

  if play.winner is some(side) {
    <strong class={side.name}>{words.victory(play.series, side, (@red - @blue).abs())}</strong>
  } else {
    <strong>"It’s a draw"</strong>
  }
}
