// The dialog that explains the game. Its pictures are scored by the real rules.
import widgets/dialog
import widgets/shortcuts { KeyCaps }

import ./band { Band }
import ./paths
import ./pegs { Peg }
import ./point { Point, X, Y }
import ./rubber { RubberBand, Territory }
import ./scoring { Bands, Token, Value }
import ./side { Side }
import ./snap
import ./tokens { PrintedToken }
import ./vector { Vector }

pub view Help(on.close) {
  <dialog.Dialog aria-label="How to play" on.close={on.close()}>
    <h2 tabindex="-1" autofocus>"How to play"</h2>
    <p>
      "Take turns to slide five pegs each. Then a rubber band snaps around each player’s "
      "outermost pegs, and the higher score wins."
    </p>
    <div class="examples">
      <Example
        red={[(-125, 70), (-45, -85), (125, 70)]}
        blue={[]}
        tokens={[(-45, -5, 3), (20, 27, -2), (95, -45, 5)]}
      >
        "A token counts in full if its center is inside your band, for better or worse."
      </Example>
      <Example
        red={[(-128, -80), (-128, 80), (45, 80), (45, -80)]}
        blue={[(128, -80), (128, 80), (-70, 35), (-70, -35)]}
        tokens={[(-5, 0, 1)]}
      >
        "A token that’s inside both bands counts for nobody."
      </Example>
      <Example red={[(-110, 55), (110, -55)]} blue={[]} tokens={[(-50, -35, 3), (55, 35, 2)]}>
        "Fewer than three pegs enclose nothing, and a peg that leaves the paper is lost."
      </Example>
    </div>
    <p>
      "Where a band crosses a token, a dot marks its center, and the closest calls are labeled "
      "“in” or “out”, on a stem from that dot. A center that’s exactly on a band is out."
    </p>
    <Controls/>
    <Swapping/>
    <Winning/>
    <footer><button class="primary" on.click={on.close()}>"Got it"</button></footer>
  </dialog.Dialog>
}

view Controls() {
  <h3>"Taking a shot"</h3>
  <p>
    "Press anywhere along your rail, pull back and let go. For a finer aim, start the pull out on "
    "the paper. The ring shows how far your peg might drift."
  </p>
  <p class="key-list">
    <span>
      <KeyCaps keys="left"/>
      <KeyCaps keys="up"/>
      <KeyCaps keys="down"/>
      <KeyCaps keys="right"/>
      "aim"
    </span>
    <span><KeyCaps keys="w"/><KeyCaps keys="s"/>"move along the rail"</span>
    <span>"Hold Shift for finer steps"</span>
    <span><KeyCaps keys="space"/>"shoot"</span>
    <span><KeyCaps keys="escape"/>"cancel"</span>
  </p>
}

view Swapping() {
  <h3>"Swapping the table"</h3>
  <p>
    "Don’t like the table? Until a game’s first shot, Swap table prints a new one, as often as you "
    "like. It’s still the same game. Outside Free play each table is played twice, and can only be "
    "swapped before the first of those games."
  </p>
}

view Winning() {
  <h3>"Winning a match"</h3>
  <p>
    "A match is 2, 4 or 6 games. Each table is played twice: Red starts its first game, and Blue "
    "its second. You win as soon as you lead by more wins than there are games left, and a drawn "
    "game gives no win."
  </p>
  <p>
    "If wins are level at the end, the higher total score takes the match. If those are level too, "
    "you play two more games. Free play goes on for as long as you like."
  </p>
  <h3>"Scorecard and replays"</h3>
  <p>
    "The scorecard, behind the clipboard button, lists the finished games. Choose one to replay it "
    "a shot at a time. Nobody shoots until you close the replay, and it never changes the match."
  </p>
  <p class="key-list">
    <span><KeyCaps keys="left"/><KeyCaps keys="right"/>"step back and forward"</span>
    <span><KeyCaps keys="escape"/>"close the replay"</span>
  </p>
}

fn band_around(places: [(X, Y)]) -> Band { Band.around(places.map(((x, y)) => Point { x, y })) }

view Example(red: List<(X, Y)>, blue: List<(X, Y)>, tokens: List<(X, Y, Value)>, children: view()) {
  live bands = Bands { red: band_around(red), blue: band_around(blue) }
  live printed = tokens.map(((x, y, value)) => Token { center: Point { x, y }, value })

  <figure>
    <svg viewBox="-165 -120 330 240" aria-hidden="true">
      for side in Side.all { <Territory side={side} band={@bands.of(side)}/> }
      for i, token in @printed key i {
        <PrintedToken token={token} fate={@bands.fate(token)} is_paying={false}/>
      }
      for side in Side.all {
        for i, peg in @bands.of(side).pegs key i {
          <g transform={paths.move_to(Vector.to(peg))}><Peg side={side}/></g>
        }
        <RubberBand side={side} band={@bands.of(side)} seconds={snap.both_still_at}/>
      }
    </svg>
    <figcaption>children()</figcaption>
  </figure>
}
