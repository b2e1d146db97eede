// Shows where a shot is headed, as far as the first thing that would happen to it.
import ./band { Band }
import ./game { Game }
import ./paths
import ./shot { Shot, on_rail, peg_radius }
import ./side { Side }
import ./slide { Body, Slide }
import ./surface { Surface }
import ./vector { Vector }

pub view Guide(game: Game, side: Side, shot: Shot, surface: Surface) {
  live slide = Slide(game.pegs, side, shot)
  live interruption = @slide.legs.first_where(leg => leg.incident is not :launch)
  live progress = @interruption?.start else 1.0

  shooter = @slide.bodies_at(@progress).last() else panic("a slide shows its new peg")

  <g class="guide {side.name}">
    <Beam
      from={on_rail(side, shot.lane)}
      to={shooter.place}
      spread={surface.spread(shot) * @progress}
    />
    if @interruption is some(leg) {
      if leg.incident is :fall {
        <path
          class="cross"
          d="M -14 -14 l 28 28 m 0 -28 l -28 28"
          transform={paths.move_to(shooter.place)}
        />
      } else {
        <Ghost place={shooter.place}/>
        for body in leg.bodies { <Rebound body={body}/> }
      }
    } else if shooter.place.nearest_point() is some(center) {
      <polygon
        class="prospect"
        points={paths.outline(Band.around(game.survivors(side) + [center]))}
      />
      <Ghost place={shooter.place}/>
    }
  </g>
}

// The beam widens to a ring, which takes in everywhere that the peg's center could drift to.
view Beam(from: Vector, to: Vector, spread: F64) {
  length = (to - from).length()

  <g transform="{paths.move_to(from)} rotate({(to - from).angle().to_degrees()})">
    <path
      class="beam"
      d="M 0 0 L {length} {-spread} A {spread} {spread} 0 0 1 {length} {spread} Z"
    />
    <path class="track" d="M {length} 0 H 0"/>
    <circle class="spread" cx={length} r={spread}/>
  </g>
}

view Ghost(place: Vector) {
  <circle class="phantom" r={peg_radius} transform={paths.move_to(place)}/>
}

// The way that a peg would go after the knock.
view Rebound(body: Body) {
  if body.velocity.length() > 20.0 {
    arrow = "M {peg_radius + 4.0} 0 h {12.0 + body.velocity.length() / 9.0} m -9 -7 l 9 7 l -9 7"

    // The casing sets it off from a black token.
    <g transform="{paths.move_to(body.place)} rotate({body.velocity.angle().to_degrees()})">
      <path class="casing" d={arrow}/>
      <path class="rebound" d={arrow}/>
    </g>
  }
}
