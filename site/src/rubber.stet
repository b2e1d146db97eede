// The bands, as they're drawn.
import ./band { Band }
import ./paths
import ./side { Side }
import ./snap

// A tint on the board, under the tokens.
pub view Territory(side: Side, band: Band) {
  <polygon class="territory {side.name}" points={paths.outline(band)}/>
}

// Where the band would be if it snapped now.
pub view Outline(side: Side, band: Band) {
  <polygon class="dashes {side.name}" points={paths.outline(band)}/>
}

// The band itself, this long after the pegs were fixed.
pub view RubberBand(side: Side, band: Band, seconds: F64) {
  live path = snap.band_path(band, seconds - snap.appears_at(side))

  if seconds >= snap.appears_at(side) {
    <g class="band {side.name}">
      <path class="shade" d={@path}/>
      <path class="rubber" d={@path}/>
      <path class="gleam" d={@path}/>
    </g>
  }
  for i, peg in band.pegs key i { <circle class="cap" cx={peg.x} cy={peg.y} r="6"/> }
}
