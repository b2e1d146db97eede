// The dialog that starts a new match.
import widgets/dialog

import ./computer { Level }
import ./play
import ./scorecard { Length }
import ./surface { Surface }

table level_hint(level: Level) -> Str {
  :rookie  => "Hopes for the best, and never aims at you."
  :regular => "Makes a plan, and takes the odd swipe."
  :shark   => "Plans hard, and goes for your corners."
}

table surface_hint(surface: Surface) -> Str {
  :worn     => "Pegs drift a little, so long shots are a gamble."
  :polished => "Every peg goes exactly where it’s aimed."
}

pub view Setup(on.close) {
  var computer = play.series.computer
  var surface = play.series.surface
  var length = play.series.length

  fn start() {
    play.start_series(@computer, @surface, @length)
    on.close()
  }

  <dialog.Dialog
    aria-label="New match"
    aria-describedby={if play.series.has_had_a_shot() { "at-stake" } else { none }}
    on.close={on.close()}
  >
    <h2>"New match"</h2>
    if play.series.has_had_a_shot() {
      <p id="at-stake">"Starting a new match drops this one and its scorecard."</p>
    }
    // These aren't in a form, which Enter on any of them would send.
    <div class="stack">
      <fieldset>
        <legend>"Opponent"</legend>
        <Choice title="A friend" hint="Take turns on this screen.">
          <input
            type="radio"
            name="opponent"
            id="friend"
            checked={@computer is none}
            on.change={@computer = none}
          />
        </Choice>
        for level in Level.all {
          <Choice title="{level.title} computer" hint={level_hint(level)}>
            <input
              type="radio"
              name="opponent"
              id={level.name}
              checked={@computer == level}
              on.change={@computer = level}
            />
          </Choice>
        }
      </fieldset>
      <fieldset>
        <legend>"Table"</legend>
        for choice in Surface.all {
          <Choice title={choice.title} hint={surface_hint(choice)}>
            <input
              type="radio"
              name="surface"
              id={choice.name}
              checked={@surface == choice}
              on.change={@surface = choice}
            />
          </Choice>
        }
      </fieldset>
      <fieldset class="lengths">
        <legend>"Length"</legend>
        for choice in Length.all {
          <Choice title={choice.title}>
            <input
              type="radio"
              name="length"
              id={choice.name}
              checked={@length == choice}
              on.change={@length = choice}
            />
          </Choice>
        }
      </fieldset>
    </div>
    <footer>
      <button on.click={on.close()}>"Keep playing"</button>
      <button class="primary" on.click={start()}>"Start match"</button>
    </footer>
  </dialog.Dialog>
}

view Choice(title: Str, hint: Str = "", children: view()) {
  <label>
    children()
    <span>
      <b>{title}</b>
      if not hint.is_empty() { <small>{hint}</small> }
    </span>
  </label>
}
