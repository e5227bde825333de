<svg xmlns="http://www.w3.org/2000/svg" viewBox="-16 -16 32 32" fill="none" stroke="#d9a441">
  <circle r="13" stroke-width="5" pathLength="24" stroke-dasharray="1"/>
  <circle r="9.5" stroke-width="4" fill="#17503f"/>
  <path d="M0 0L4 -6" stroke="#f5eedb" stroke-width="2.5" stroke-linecap="round"/>
</svg>
