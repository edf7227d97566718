.line { fill: rgb(255 209 102 / 0.05); stroke: var(--gold); stroke-width: 2; opacity: 0.6; transition: all 1.5s }
.is-solved .line { fill: rgb(255 209 102 / 0.24); stroke-width: 5; opacity: 1 }

.ripple { fill: none; stroke: var(--gold); stroke-width: 8; opacity: 0; pointer-events: none }

@media (prefers-reduced-motion: no-preference) {
  .ripple { animation: spread 1.2s ease-out }
}

@keyframes spread {
  from { opacity: 0.8 }
  to { scale: 2.35; stroke-width: 1 }
}

.stave { stroke: var(--faint); stroke-width: 1.2; opacity: 0.35 }
.stem { stroke: var(--player); stroke-width: 3 }
.missing circle { stroke-width: 2; stroke-dasharray: 4.85 3 }
.in-place circle { stroke: var(--player) }

.heard circle { stroke-width: 3; transition: scale 0.45s ease-out, fill 0.3s, stroke 0.3s }
.is-struck circle { scale: 1.6; transition: none }

/* Slowed down, the line comes apart into the two players' notes, as it does for the ear. */
.is-slow .line { opacity: 0 }
.is-slow .in-place circle { fill: var(--player) }
