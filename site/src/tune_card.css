.roll { display: block; width: 100% }
.pulse { fill: var(--faint); opacity: 0.6 }
