// The parts of the table that never move.
import ./frame { table_half_length, table_half_width }
import ./paths
import ./point { half_length, half_width }
import ./shot { rail_half_length, rail_setback }
import ./side { Side }

const rim = 16.0
const board_x = F64(half_length)
const board_y = F64(half_width)

pub view Scenery() {
  <Paints/>
  <Slab half_x={table_half_length} half_y={table_half_width} rx="30" fill="url(#walnut)"/>
  <Slab half_x={table_half_length - 3.0} half_y={table_half_width - 3.0} rx="27" class="bevel"/>
  <Slab half_x={table_half_length - rim} half_y={table_half_width - rim} rx="16" class="gutter"/>
  for side in Side.all { <Deck side={side}/> }
  <Slab half_x={board_x} half_y={board_y} fill="url(#paper)"/>
  <Slab half_x={board_x - 12.0} half_y={board_y - 12.0} fill="url(#dots)" class="border"/>
  <g class="ornament">
    <circle r="150"/>
    <circle r="300"/>
    <polygon points={paths.star(4, 5.0, 22.0)}/>
  </g>
}

// A rectangle around the middle of the table.
view Slab(half_x: F64, half_y: F64, ...rect) {
  <rect x={-half_x} y={-half_y} width={2.0 * half_x} height={2.0 * half_y} .../>
}

// The end that a player shoots from. Blue's is Red's, turned half way round.
view Deck(side: Side) {
  back = rim - table_half_length
  outline = "M {back} {-board_y} H {-board_x} V {board_y} H {back} Z"

  <g class={side.name} transform="scale({side.forward})">
    <path d={outline} fill="url(#deck)"/>
    <path d={outline} fill="url(#planks)"/>
    <path class="foul-line" d="M {-board_x - 4.0} {-board_y} V {board_y}"/>
    <path
      class="groove"
      d="M {-half_length - rail_setback} {-rail_half_length} V {rail_half_length}"
    />
    <path
      class="rail"
      d="M {-half_length - rail_setback} {-rail_half_length} V {rail_half_length}"
    />
  </g>
}

view Paints() {
  <defs>
    <linearGradient id="walnut" x2="0.3" y2="1">
      <stop offset="0" stop-color="#94603a"/>
      <stop offset="0.5" stop-color="#6d4124"/>
      <stop offset="1" stop-color="#85532f"/>
    </linearGradient>
    <linearGradient id="deck">
      <stop offset="0" stop-color="#2e1c12"/>
      <stop offset="1" stop-color="#553520"/>
    </linearGradient>
    <radialGradient id="paper" r="0.75">
      <stop offset="0.3" stop-color="#fbf4e0"/>
      <stop offset="1" stop-color="#e8d7b0"/>
    </radialGradient>
    <radialGradient id="shine" cx="0.35" cy="0.3" r="0.8">
      <stop offset="0" stop-color="#ffffff66"/>
      <stop offset="0.5" stop-color="#ffffff00"/>
      <stop offset="1" stop-color="#00000055"/>
    </radialGradient>
    <pattern id="dots" x="-12.5" y="-12.5" width="25" height="25" patternUnits="userSpaceOnUse">
      <circle cx="12.5" cy="12.5" r="1.1" fill="#8a6a3a38"/>
    </pattern>
    <pattern id="planks" width="260" height="140" patternUnits="userSpaceOnUse">
      <rect width="260" height="70" fill="#ffffff07"/>
      <path class="seam" d="M 0 1 H 260 M 0 71 H 260"/>
      <path class="grain" d="M 0 22 q 65 -7 130 0 t 130 0 M 0 47 q 65 5 130 0 t 130 0"/>
      <path class="grain" d="M 0 95 q 65 8 130 0 t 130 0 M 0 121 q 65 -4 130 0 t 130 0"/>
    </pattern>
  </defs>
}
