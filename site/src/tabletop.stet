// The table and all that's on it.
import ./frame { Frame }
import ./play
import ./scenery { Scenery }
import ./tokens { PrintedToken }

var framing = Frame.fitting(Window.size())

task follow_window {
  loop {
    await Window.wait_for(["resize"])
    @framing = Frame.fitting(Window.size())
  }
}

pub view Tabletop() {
  <div class="stage">
    <svg
      id="table"
      class.standing={@framing == :tall}
      style.--aspect={@framing.half_across / @framing.half_down}
      viewBox={@framing.view_box()}
      role="img"
      aria-label="The table"
    >
      <g transform="rotate({@framing.degrees})">
        <Scenery/>
        for i, token in play.game.tokens key i { <PrintedToken token={token}/> }
      </g>
    </svg>
  </div>
}
