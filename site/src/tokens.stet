// The prizes and penalties that are printed on the board.
import ./close_call { CloseCall }
import ./labels { Label }
import ./layout { token_radius }
import ./paths
import ./point { Point }
import ./scoring { Fate, Token }
import ./vector { Vector }
import ./words

// A token leaps when `is_paying` turns true, as the final count reaches it. While a band crosses
// it, its printed value is hidden, since the raised one may be somewhere else.
pub view PrintedToken(token: Token, fate: Fate, is_paying: Bool, is_crossed: Bool = false) {
  // A token that's worth more is printed larger, though only its center counts.
  radius = F64(min(19 + 2 * token.value.abs(), token_radius))

  <g
    class="token"
    class.red={fate == :held(:red)}
    class.blue={fate == :held(:blue)}
    class.shared={fate == :shared}
    transform={paths.move_to(Vector.to(token.center))}
  >
    <circle class="halo" r={radius + 8.0}/>
    <g class="upright" class.paying={is_paying}>
      if token.value > 0 {
        <circle class="prize" r={radius}/>
        <circle class="milling" r={radius - 4.0}/>
      } else {
        <polygon class="penalty" points={paths.star(12, radius - 3.0, radius + 4.0)}/>
      }
      <text class.crossed={is_crossed}>{words.signed(token.value)}</text>
      if fate == :shared {
        <path class="strike" d="M {-radius} {radius} L {radius} {-radius}"/>
      }
    </g>
  </g>
}

// A token's value again, to go over any peg or band that's hiding it.
pub view RaisedValue(token: Token, is_shared: Bool, place: Point) {
  <g class="value" transform={paths.move_to(Vector.to(place))} aria-hidden="true">
    <text class="raised upright" class.negative={token.value < 0} class.spoiled={is_shared}>
      {words.signed(token.value)}
    </text>
  </g>
}

// Where a band crosses a token, this draws the band's exact line and a pin in the center.
pub view Ruling(token: Token, calls: List<CloseCall>) {
  <g class="ruling" transform={paths.move_to(Vector.to(token.center))}>
    for call in calls {
      line = call.stretches.map(((from, to)) => "M {paths.points([from, to])}").join(" ")
      <g class={call.side.name}><path class="casing" d={line}/><path class="exact" d={line}/></g>
    }
    <circle class="pin" r="4"/>
  </g>
}

// Each has a stem to its own token's pin. The stems go first, so that none crosses over a label.
pub view Tags(labels: List<Label>) {
  for i, label in labels key i {
    stem = paths.points([Vector.to(label.center), label.place])
    <polyline class="stem-casing" points={stem}/>
    <polyline class="stem" points={stem}/>
    <circle class="pin" cx={label.center.x} cy={label.center.y} r="4"/>
  }
  for i, label in labels key i {
    <g class={label.side.name} transform={paths.move_to(label.place)}>
      <g class="tag upright" class.inside={label.is_inside}>
        <rect x="-22" y="-12" width="44" height="24" rx="12"/>
        <text>
          if label.is_inside { "in" } else { "out" }
        </text>
      </g>
    </g>
  }
}
