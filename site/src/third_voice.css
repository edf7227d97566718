.line { fill: rgb(255 209 102 / 0.05); stroke: var(--gold); stroke-width: 2; opacity: 0.6; transition: opacity 2s }

.heard circle { transition: scale 0.45s ease-out, fill 0.3s, stroke 0.3s }
.is-struck circle { scale: 1.6; transition: none }

/* Slowed down, the line comes apart into the two players' notes, as it does for the ear. */
.is-slow .line { opacity: 0 }
.is-slow .in-place circle { fill: var(--player); stroke: var(--player) }
