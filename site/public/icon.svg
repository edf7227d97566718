<svg xmlns="http://www.w3.org/2000/svg" viewBox="-16 -16 32 32" fill="none" stroke-width="4">
  <circle r="16" fill="#17110e"/>
  <circle r="13" stroke="#ee8a62" pathLength="40" stroke-dasharray="8.5 1.5"/>
  <circle r="8" stroke="#56c2b8" pathLength="40" stroke-dasharray="8 2" stroke-dashoffset="4"/>
  <circle r="4" fill="#ffd166"/>
</svg>
