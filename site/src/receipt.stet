// The ticket on each deck, where a player's tokens are added up at the end.
import math { tau }

import ./paths
import ./scoring { Tally }
import ./shot { as_seen_by }
import ./side { Side }
import ./vector { Vector }
import ./words

const deck_middle = Vector { x: -573.0 }

pub view Receipt(side: Side, name: Str, tally: Tally, is_winner: Bool) {
  <g class="receipt {side.name}" transform={paths.move_to(as_seen_by(side, deck_middle))}>
    <g class="ticket upright" class.winning={is_winner}>
      <rect class="slip" x="-102" y="-102" width="204" height="204" rx="12"/>
      <path class="banner" d="M -102 -56 v -34 q 0 -12 12 -12 h 180 q 12 0 12 12 v 34 Z"/>
      <text class="name" y="-78">{name}</text>
      <Line label="Prizes" amount={words.signed(tally.prizes)} y={-26}/>
      <Line label="Penalties" amount={words.signed(tally.penalties)} y={8}/>
      <path class="perforation" d="M -88 34 H 88"/>
      <text class="total" y="68">{words.points(tally.total)}</text>
      if is_winner {
        for x in [-70, 70] {
          <polygon
            class="star"
            points={paths.star(5, 7.0, 17.0)}
            transform="translate({x} 68) rotate(-90)"
          />
        }
        <Confetti/>
      }
    </g>
  </g>
}

view Line(label: Str, amount: Str, y: Int) {
  <text x="-88" y={y} text-anchor="start">{label}</text>
  <text class="amount" x="88" y={y} text-anchor="end">{amount}</text>
}

// A burst of little rubber bands. Stepping by the golden angle spreads them evenly.
pub view Confetti() {
  for i in 0..48 {
    landing = Vector.at_angle(tau * 0.382 * F64(i)) * (140.0 + 6.0 * F64(i))
    <ellipse
      class="confetti"
      rx="12"
      ry="6"
      style.--x="{landing.x}px"
      style.--y="{landing.y}px"
      style.--spin="{i * 47 - 900}deg"
    />
  }
}
