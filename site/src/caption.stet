// The line under the table, which says what's happening.
import ./keeping
import ./play
import ./scene
import ./scorecard { Length, Outcome }
import ./words

// The class that lays the line out, which goes by the buttons that it has.
table layout(can_swap: Bool, can_go_on: Bool, length: Length) -> Literal {
  true  | _     | _     => "with-swap"
  false | false | _     => "words-only"
  false | true  | :free => "two-buttons"
  false | true  | _     => "one-button"
}

pub view Caption() {
  live can_go_on = play.phase is :finished and keeping.standing == :current

  <footer class={layout(play.can_swap_table, @can_go_on, play.series.length)}>
    <p role="status">
      if keeping.standing == :behind {
        <strong>"This match can’t go on"</strong>
        <span>"The latest play wasn’t saved, so this is out of date. Choose New match."</span>
      } else if play.shooter is some(side) {
        <strong class={side.name}>{words.whose_shot(play.series, side)}</strong>
        <span>
          if play.is_computers_shot {
            "It’s lining one up…"
          } else {
            {words.advice(play.game, side)}
          }
        </span>
      } else if play.victory is some(victory) {
        <strong class={victory.winner.name}>{words.series_won(play.series, victory)}</strong>
        <span>{words.grounds(play.scorecard, victory)}</span>
      } else if play.phase is :finished {
        <Verdict/>
        if play.scorecard.has_just_grown() { <span>"All level, so two more games"</span> }
      } else if scene.seconds_fixed is not none {
        <strong>"Snap!"</strong>
      }
    </p>
    if play.can_swap_table { <button on.click={play.swap_table()}>"Swap table"</button> }
    if @can_go_on { <WhatNext/> }
  </footer>
}

view WhatNext() {
  <div class="row">
    if play.victory is not none {
      // This drops the scorecard, so it never takes the focus from under the key that shoots.
      <Onward class="primary" on.press={play.rematch()}>"Rematch"</Onward>
    } else {
      <Onward class="primary" autofocus on.press={play.next_game(play.new_table())}>
        if play.series.length == :free { "Next table" } else { "Next game" }
      </Onward>
      if play.series.length == :free {
        <Onward on.press={play.next_game(play.game.tokens)}>"Same table again"</Onward>
      }
    }
  </div>
}

// This can appear just where Close replay was, so it ignores the second half of a double click.
view Onward(on.press, children: view(), ...button) {
  <button on.click={if event.click_count < 2 { on.press() }} ...>
    children()
  </button>
}

view Verdict() {
  live outcome = Outcome.of(play.game)

  if @outcome.winner() is some(side) {
    <strong class={side.name}>{words.game_won(play.series, side, @outcome.margin())}</strong>
  } else {
    <strong>"It’s a draw"</strong>
  }
}
