// The peg that's waiting on the rail, and the spring that's drawn back behind it.
import ./paths
import ./pegs { Peg }
import ./shot { Lane, Shot, as_seen_by, on_rail, peg_radius }
import ./side { Side }
import ./vector { Vector }

const coils = 14

pub view Launcher(side: Side, lane: Lane, shot: Shot?) {
  <g class="launcher {side.name}" transform={paths.move_to(on_rail(side, lane))}>
    if shot is some(aimed) {
      <g transform="rotate({as_seen_by(side, aimed.travel()).angle().to_degrees()})">
        <Spring length={20.0 + 135.0 * aimed.power()}/>
      </g>
    } else {
      <circle class="beacon" r={peg_radius}/>
    }
    <Peg side={side}/>
  </g>
}

view Spring(length: F64) {
  zigzag = List.filled_by(coils + 1, i => Vector {
    x: -peg_radius - length * F64(i) / F64(coils),
    y: if i % 2 == 0 { 9.0 } else { -9.0 },
  })

  <polyline class="spring" points={paths.points(zigzag)}/>
  <rect class="knob" x={-peg_radius - length - 12.0} y="-19" width="15" height="38" rx="7"/>
}
