// What's made of a match that's been won. The cups stay, and the banner leaves after a while, so
// that the last game can be seen.
import ./paths
import ./receipt { Confetti }
import ./shot { as_seen_by }
import ./side { Side }
import ./vector { Vector }

pub view Celebration(winner: Side, headline: Str, grounds: Str) {
  <g class="celebration {winner.name}" aria-hidden="true">
    for y in [-228, 228] {
      <g transform={paths.move_to(as_seen_by(winner, Vector { x: -590.0, y: F64(y) }))}>
        <g class="upright"><Cup/></g>
      </g>
    }
    <g class="banner upright">
      for x in [-230, 0, 230] {
        <g transform="translate({x} 0) rotate({x}) scale(1.3)"><Confetti/></g>
      }
      <rect x="-335" y="-95" width="670" height="200" rx="24"/>
      <g transform="translate(0 -135)"><Cup/></g>
      <text class="headline" y="-8">{headline}</text>
      <text class="grounds" y="55">{grounds}</text>
    </g>
  </g>
}

view Cup() {
  <g class="cup">
    <path class="handles" d="M -42 -52 h -24 q -2 46 36 52 M 42 -52 h 24 q 2 46 -36 52"/>
    <path d="M -45 -70 h 90 q 4 78 -36 92 v 22 l 20 10 h -58 l 20 -10 v -22 q -40 -14 -36 -92 Z"/>
    <rect x="-40" y="54" width="80" height="22" rx="4"/>
    <polygon points={paths.star(5, 9.0, 22.0)} transform="translate(0 -32) rotate(-90)"/>
  </g>
}
