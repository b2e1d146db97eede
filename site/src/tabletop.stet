// The table and all that's on it.
import ./controls
import ./frame { Frame }
import ./launcher { Launcher }
import ./pegs { Knocks, PegInPlay }
import ./play
import ./rubber { Outline, RubberBand, Territory }
import ./scenery { Scenery }
import ./side { Side }
import ./tokens { PrintedToken }

var framing = Frame.fitting(Window.size())

task follow_window {
  loop {
    await Window.wait_for(["resize"])
    @framing = Frame.fitting(Window.size())
    controls.cancel()
  }
}

pub view Tabletop() {
  <div class="stage">
    <svg
      id="table"
      class.standing={@framing == :tall}
      style.--aspect={@framing.half_across / @framing.half_down}
      viewBox={@framing.view_box()}
      role="img"
      aria-label="The table"
      class.ready={play.shooter is not none}
      class.pulling={controls.is_pulling}
      on.pointerdown={if event.button == 0 { controls.press(event.id, @framing.locate(event)) }}
      on.pointermove={controls.drag(event.id, @framing.locate(event))}
      on.pointerup={controls.release(event.id)}
      on.pointercancel={controls.cancel()}
      on.contextmenu.prevent={if not event.touch { controls.cancel() }}
    >
      <g transform="rotate({@framing.degrees})">
        <Scenery/>
        for side in Side.all { <Territory side={side} band={play.bands.of(side)}/> }
        for i, token in play.game.tokens key i {
          <PrintedToken token={token} fate={play.bands.fate(token)}/>
        }
        if play.seconds_fixed is none {
          for side in Side.all { <Outline side={side} band={play.bands.of(side)}/> }
        }
        for body in play.bodies { <PegInPlay body={body} side={play.game.owner(body.id)}/> }
        if play.seconds_fixed is some(seconds) {
          for side in Side.all {
            <RubberBand side={side} band={play.bands.of(side)} seconds={seconds}/>
          }
        }
        if play.phase is :sliding(slide, progress) { <Knocks slide={slide} progress={progress}/> }
        if play.shooter is some(side) {
          <Launcher key={side} side={side} lane={controls.lane} shot={controls.shot}/>
        }
      </g>
    </svg>
  </div>
}
