// The prizes and penalties that are printed on the board.
import ./close_call { CloseCall }
import ./layout { token_radius }
import ./paths
import ./scoring { Fate, Token }
import ./vector { Vector }
import ./words

// A token leaps when `is_paying` turns true, as the final count reaches it.
pub view PrintedToken(token: Token, fate: Fate, is_paying: Bool, is_value_moved: Bool = false) {
  // A token that's worth more is printed larger, though only its center counts.
  radius = F64(min(19 + 2 * token.value.abs(), token_radius))

  <g
    class="token"
    class.red={fate == :held(:red)}
    class.blue={fate == :held(:blue)}
    class.shared={fate == :shared}
    transform={paths.move_to(Vector.to(token.center))}
  >
    <circle class="halo" r={radius + 8.0}/>
    <g class="upright" class.paying={is_paying}>
      if token.value > 0 {
        <circle class="prize" r={radius}/>
        <circle class="milling" r={radius - 4.0}/>
      } else {
        <polygon class="penalty" points={paths.star(12, radius - 3.0, radius + 4.0)}/>
      }
      <text class.moved={is_value_moved}>{words.signed(token.value)}</text>
      if fate == :shared {
        <path class="strike" d="M {-radius} {radius} L {radius} {-radius}"/>
      }
    </g>
  </g>
}

// A token's value again, to go over any peg or band that's hiding it. In a close call it steps off
// the center, to the center's side of the band.
pub view RaisedValue(token: Token, is_shared: Bool, calls: List<CloseCall>) {
  step = if calls.is_empty() { Vector {} } else { calls[0].away * 22.0 }

  <g class="value" transform={paths.move_to(Vector.to(token.center) + step)} aria-hidden="true">
    <text class="raised upright" class.negative={token.value < 0} class.spoiled={is_shared}>
      {words.signed(token.value)}
    </text>
  </g>
}

// A center that's nearer than this to a band is too close to judge by eye on a phone.
const hair = 12.0

// Where a band crosses a token, this draws the band's exact line and a pin in the center.
pub view Ruling(token: Token, calls: List<CloseCall>) {
  <g class="ruling" transform={paths.move_to(Vector.to(token.center))}>
    for call in calls {
      line = call.stretches.map(((from, to)) => "M {paths.points([from, to])}").join(" ")
      <g class={call.side.name}><path class="casing" d={line}/><path class="exact" d={line}/></g>
    }
    <circle class="pin" r="4"/>
    for call in calls {
      if call.nearest.length() < hair { <Tag call={call}/> }
    }
  </g>
}

// It sits on the band, at the token's rim.
view Tag(call: CloseCall) {
  <g class={call.side.name} transform={paths.move_to(call.nearest + call.along * 38.0)}>
    <g class="tag upright" class.inside={call.is_inside}>
      <rect x="-22" y="-12" width="44" height="24" rx="12"/>
      <text>
        if call.is_inside { "in" } else { "out" }
      </text>
    </g>
  </g>
}
