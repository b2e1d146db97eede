// The dialog that shows the scorecard.
import fields
import icons { Icon }
import extra/data_table
import widgets/dialog

import ./play
import ./playback
import ./replay { Replay }
import ./scorecard { Outcome }
import ./side { Side }
import ./words

data Row { number: Int, first: Side, red: Int, blue: Int, winner: Side? }
Row is fields.Fields

pub view Scoresheet(on.close) {
  live card = play.scorecard

  <dialog.Dialog class="scoresheet" aria-label="Scorecard" on.close={on.close()}>
    <h2 tabindex="-1" autofocus>"Scorecard"</h2>
    if play.victory is some(victory) {
      <p class="verdict {victory.winner.name}">
        <b>{words.series_won(play.series, victory)}</b>
        <span>{words.grounds(@card, victory)}</span>
      </p>
    }
    if not @card.earlier_winners.is_empty() {
      <p class="earlier">{words.earlier_wins(play.series, @card)}</p>
    }
    if @card.outcomes.is_empty() {
      <p>"Each game is listed here once it’s been counted."</p>
    } else {
      <Games outcomes={@card.outcomes} on.chosen={on.close()}/>
    }
    <dl class="standings">
      for side in Side.all {
        <div class={side.name}>
          <dt>{words.name(play.series, side)}</dt>
          <dd>{@card.wins(side).with_noun("win", "wins")}</dd>
          <dd>"Total {words.points(@card.total(side))}"</dd>
        </div>
      }
    </dl>
    <footer><button class="primary" on.click={on.close()}>"Close"</button></footer>
  </dialog.Dialog>
}

view Games(outcomes: List<Outcome>, on.chosen) {
  live rows = List.filled_by(outcomes.size, i => {
    Outcome { first, red, blue } = outcomes[i]
    Row { number: i + 1, first, red, blue, winner: outcomes[i].winner() }
  })

  live columns = [
    data_table.column("number", "Game", sortable: false),
    data_table.column("first", "Started", sortable: false),
    data_table.column("red", words.name(play.series, :red), sortable: false, numeric: true),
    data_table.column("blue", words.name(play.series, :blue), sortable: false, numeric: true),
    data_table.column("winner", "Winner", sortable: false),
    data_table.actions_column("Replay"),
  ]

  live table = data_table.table(@rows, row => "{row.number}", @columns, is_paged: false)

  <data_table.Table table={@table} label="Finished games" cards={false} class="games">
    view cell(row, field) {
      match field {
        "number" => "{row.number}"
        "first" => "{words.name(play.series, row.first)}"
        "red" => <b class="red">{words.points(row.red)}</b>
        "blue" => <b class="blue">{words.points(row.blue)}</b>
        "winner" => if row.winner is some(side) {
          <b class={side.name}>{words.name(play.series, side)}</b>
        } else {
          "Draw"
        }
        else => <ReplayButton number={row.number} on.chosen={on.chosen()}/>
      }
    }
  </data_table.Table>
}

view ReplayButton(number: Int, on.chosen) {
  live replay = Replay.of(play.finished_games[number - 1])

  if @replay is some(chosen) {
    <button
      class="replay"
      aria-label="Replay game {number}"
      on.click={
        playback.open(number, chosen)
        on.chosen()
      }
    >
      <Icon name={icons.play}/>
      <span>"Replay"</span>
    </button>
  } else {
    <small>"No replay"</small>
  }
}
