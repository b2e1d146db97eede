// The line under the table, which says what's happening.
import ./play
import ./words

pub view Caption() {
  <footer class.one-line={play.series.length != :free}>
    <p role="status">
      if play.shooter is some(side) {
        <strong class={side.name}>{words.whose_shot(play.series, side)}</strong>
        <span>
          if play.is_computers_shot {
            "It’s lining one up…"
          } else {
            {words.advice(play.game, side)}
          }
        </span>
      } else if play.victory is some(victory) {
        <strong class={victory.winner.name}>{words.match_won(play.series, victory)}</strong>
        <span>{words.grounds(play.scorecard, victory)}</span>
      } else if play.phase is :finished {
        <Verdict/>
        if play.scorecard.has_just_grown() { <span>"All level, so two more games"</span> }
      } else if play.seconds_fixed is not none {
        <strong>"Snap!"</strong>
      }
    </p>
    if play.phase is :finished { <WhatNext/> }
  </footer>
}

view WhatNext() {
  <div class="row">
    if play.victory is not none {
      <button class="primary" autofocus on.click={play.rematch()}>"Rematch"</button>
    } else if play.series.length == :free {
      <button class="primary" autofocus on.click={play.next_game(play.new_table())}>
        "Next table"
      </button>
      <button on.click={play.next_game(play.game.tokens)}>"Same table again"</button>
    } else {
      <button class="primary" autofocus on.click={play.next_game(play.new_table())}>
        "Next game"
      </button>
    }
  </div>
}

view Verdict() {
  live red = play.bands.score(:red, play.game.tokens)
  live blue = play.bands.score(:blue, play.game.tokens)

  if play.winner is some(side) {
    <strong class={side.name}>{words.victory(play.series, side, (@red - @blue).abs())}</strong>
  } else {
    <strong>"It’s a draw"</strong>
  }
}
