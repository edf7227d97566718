.line { fill: rgb(255 209 102 / 0.05); stroke: var(--gold); stroke-width: 2; opacity: 0.6 }
