// The bands, as they're drawn.
import ./band { Band }
import ./paths
import ./side { Side }

// A tint on the board, under the tokens.
pub view Territory(side: Side, band: Band) {
  <polygon class="territory {side.name}" points={paths.outline(band)}/>
}

// Where the band would be if it snapped now.
pub view Outline(side: Side, band: Band) {
  <polygon class="dashes {side.name}" points={paths.outline(band)}/>
}
