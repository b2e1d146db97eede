// The table and all that's on it.
import ./celebration { Celebration }
import ./coach { Coach }
import ./controls
import ./frame { Frame }
import ./game { pegs_each }
import ./guide { Guide }
import ./labels { place_labels }
import ./launcher { Launcher }
import ./opponent
import ./pegs { Knocks, PegInPlay }
import ./play
import ./playback
import ./receipt { Receipt }
import ./rubber { Outline, RubberBand, Territory }
import ./scenery { Scenery }
import ./scene
import ./side { Side }
import ./tokens { PrintedToken, RaisedValue, Ruling, Tags }
import ./words

pub var framing = Frame.fitting(Window.size())

task follow_window {
  loop {
    await Window.wait_for(["resize"])
    @framing = Frame.fitting(Window.size())
    controls.cancel()
  }
}

pub view Tabletop() {
  <div class="stage">
    <svg
      id="table"
      class.standing={@framing == :tall}
      style.--aspect={@framing.half_across / @framing.half_down}
      viewBox={@framing.view_box()}
      role="application"
      aria-label={
        if playback.is_open {
          "A replay. Step through it with the left and right arrows, and close it with Escape."
        } else {
          "The table. Aim with the arrow keys, and shoot with Space."
        }
      }
      tabindex="0"
      class.ready={play.person_to_shoot is not none}
      class.pulling={controls.is_pulling}
      on.pointerdown={if event.button == 0 { controls.press(event.id, @framing.locate(event)) }}
      on.pointermove={controls.drag(event.id, @framing.locate(event))}
      on.pointerup={controls.release(event.id)}
      on.blur={controls.cancel()}
      on.pointercancel={controls.cancel()}
      on.contextmenu.prevent={if not event.touch { controls.cancel() }}
    >
      <g transform="rotate({@framing.degrees})">
        <Scenery/>
        if playback.is_open { <ReplayStamps/> }
        <Print/>
        <Pieces/>
        if scene.is_at_rest { <Values/> }
        if play.shooter is some(side) { <NextShot key={side} side={side}/> }
        if scene.phase is :counting(_) | :finished { <Receipts/> }
        if play.victory is some(victory) and not playback.is_open {
          <Celebration
            winner={victory.winner}
            headline={words.series_won(play.series, victory)}
            grounds={words.grounds(play.scorecard, victory)}
          />
        }
      </g>
    </svg>
  </div>
}

// There's one in each corner, on the decks and clear of the receipts.
view ReplayStamps() {
  for corner in ["-600 -230", "-600 230", "600 -230", "600 230"] {
    <g transform="translate({corner})" aria-hidden="true">
      <text class="stamp upright">"REPLAY"</text>
    </g>
  }
}

// What lies flat on the board.
view Print() {
  if scene.phase is not :snapping(_) {
    for side in Side.all { <Territory side={side} band={scene.bands.of(side)}/> }
  }
  for i, token in scene.game.tokens key i {
    is_counted = scene.counted.has(token)
    <PrintedToken
      token={token}
      fate={if is_counted { scene.bands.fate(token) } else { :free }}
      is_paying={is_counted and scene.phase is :counting(_)}
      is_crossed={scene.is_at_rest and scene.marks[i].is_crossed()}
    />
  }
  if scene.seconds_fixed is none {
    for side in Side.all { <Outline side={side} band={scene.bands.of(side)}/> }
  }
}

// What stands on the board.
view Pieces() {
  for body in scene.bodies {
    <PegInPlay body={body} side={scene.game.owner(body.id)}/>
  }
  if scene.phase is :sliding(slide, progress) { <Knocks slide={slide} progress={progress}/> }
  if scene.seconds_fixed is some(seconds) {
    for side in Side.all {
      <RubberBand side={side} band={scene.bands.of(side)} seconds={seconds}/>
    }
  }
}

view NextShot(side: Side) {
  if play.is_computers_shot {
    <Launcher side={side} lane={opponent.lane} shot={opponent.shot}/>
  } else {
    if controls.shot is some(shot) {
      <Guide game={play.game} side={side} shot={shot} surface={play.series.surface}/>
    }
    <Launcher side={side} lane={controls.lane} shot={controls.shot}/>
    if controls.shot is none and play.game.pegs_in_hand(side) == pegs_each {
      <Coach side={side} lane={controls.lane}/>
    }
  }
}

view Values() {
  for i, marks in scene.marks key i {
    if marks.is_crossed() { <Ruling token={marks.token} calls={marks.calls}/> }
  }
  <Tags labels={place_labels(scene.marks)}/>
  for i, marks in scene.marks key i {
    <RaisedValue
      token={marks.token}
      is_shared={scene.bands.fate(marks.token) == :shared}
      place={marks.value_at}
    />
  }
}

view Receipts() {
  for side in Side.all {
    <Receipt
      side={side}
      name={words.name(play.series, side)}
      tally={scene.phase.tally(scene.game, side)}
      is_winner={scene.winner == side}
    />
  }
}
