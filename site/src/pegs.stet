// The pegs, seen from above: a heavy base, with a thin post in the middle for the band.
import ./paths
import ./shot { peg_radius }
import ./side { Side }
import ./slide { Body, Slide }

// Red's collar is round and Blue's is a star, so they can be told apart without color.
pub view Peg(side: Side) {
  <g class="upright {side.name}">
    <circle class="shadow" cx="3" cy="6" r={peg_radius + 2.0}/>
    <circle class="shadow" cx="1" cy="3" r={peg_radius + 0.5}/>
    <circle class="steel" r={peg_radius}/>
    <circle class="enamel" r={peg_radius - 4.5}/>
    <circle r={peg_radius} fill="url(#shine)"/>
    match side {
      :red => <circle class="collar" r="12"/>
      :blue => <polygon class="collar" points={paths.star(4, 9.0, 17.0)}/>
    }
    <circle class="post" r="5"/>
  </g>
}

pub view PegInPlay(body: Body, side: Side) {
  tumble = body.velocity.unit() * min(body.velocity.length(), 40.0)

  <g class="peg {side.name}" transform={paths.move_to(body.place)}>
    <g class.lost={body.is_lost} style.--tumble-x="{tumble.x}px" style.--tumble-y="{tumble.y}px">
      <Peg side={side}/>
    </g>
  </g>
}

// A ring spreads from each knock as the slide reaches it.
pub view Knocks(slide: Slide, progress: F64) {
  for i, leg in slide.legs key i {
    if leg.start <= progress and leg.incident is :knock(_, place, speed) {
      <g transform={paths.move_to(place)}><circle class="knock" r={24.0 + speed / 25.0}/></g>
    }
  }
}
