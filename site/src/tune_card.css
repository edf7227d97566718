.roll { display: block; width: 100% }
.pulse { fill: var(--faint); opacity: 0.6 }
.cursor { fill: var(--gold); opacity: 0.18 }
.tally { display: flex; justify-content: space-between; gap: 8px }
.encore { color: var(--gold) }
