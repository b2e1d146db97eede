<svg xmlns="http://www.w3.org/2000/svg" viewBox="0 0 64 64">
  <path d="M10 50 26 10 55 42Z" fill="#e2492f33" stroke="#f4694f" stroke-width="4" stroke-linejoin="round"/>
  <circle cx="30" cy="34" r="6.5" fill="#f5c04a"/>
  <g fill="#f6ecd4" stroke="#f4694f" stroke-width="5">
    <circle cx="10" cy="50" r="5.5"/>
    <circle cx="26" cy="10" r="5.5"/>
    <circle cx="55" cy="42" r="5.5"/>
  </g>
</svg>
