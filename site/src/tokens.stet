// The prizes and penalties that are printed on the board.
import ./layout { token_radius }
import ./paths
import ./scoring { Fate, Token }
import ./vector { Vector }
import ./words

// A token leaps when `is_paying` turns true, as the final count reaches it.
pub view PrintedToken(token: Token, fate: Fate, is_paying: Bool) {
  // A token that's worth more is printed larger, though only its center counts.
  radius = F64(min(19 + 2 * token.value.abs(), token_radius))

  <g
    class="token"
    class.red={fate == :held(:red)}
    class.blue={fate == :held(:blue)}
    class.shared={fate == :shared}
    transform={paths.move_to(Vector.to(token.center))}
  >
    <circle class="halo" r={radius + 8.0}/>
    <g class="upright" class.paying={is_paying}>
      if token.value > 0 {
        <circle class="prize" r={radius}/>
        <circle class="milling" r={radius - 4.0}/>
      } else {
        <polygon class="penalty" points={paths.star(12, radius - 3.0, radius + 4.0)}/>
      }
      <text>{words.signed(token.value)}</text>
      if fate == :shared {
        <path class="strike" d="M {-radius} {radius} L {radius} {-radius}"/>
      }
    </g>
  </g>
}

// A token's value again, to go over any peg or band that's hiding it.
pub view RaisedValue(token: Token, is_shared: Bool) {
  <g class="value" transform={paths.move_to(Vector.to(token.center))} aria-hidden="true">
    <text class="raised upright" class.negative={token.value < 0} class.spoiled={is_shared}>{words.signed(token.value)}</text>
  </g>
}
