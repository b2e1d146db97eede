// A fingertip that acts out the gesture, for a player who hasn't taken a shot yet.
import ./paths
import ./shot { Lane, as_seen_by, on_rail }
import ./side { Side }
import ./vector { Vector }

pub view Coach(side: Side, lane: Lane) {
  // The words go on whichever side of the peg has more room.
  words_at = as_seen_by(side, Vector { x: -92.0, y: if lane > 0 { -115.0 } else { 115.0 } })

  <g class="coach" transform={paths.move_to(on_rail(side, lane))}>
    <g transform="scale({side.forward})">
      <path d="M -44 0 H -150 m 14 -12 l -14 12 l 14 12"/>
      <circle r="19"/>
    </g>
    <g transform={paths.move_to(words_at)}>
      <g class="upright">
        <text y="-16">"Pull back"</text>
        <text y="16">"and let go"</text>
      </g>
    </g>
  </g>
}
