.wheel { position: relative; width: min(100%, max(100dvh - 190px, 420px)) }
#wheel { display: block; width: 100%; overflow: visible }

.track { fill: none; stroke: #0f0b09 }

/* A thick stroke in the same color rounds the tray's corners. */
.tray { fill: var(--player-deep); stroke: var(--player-deep); stroke-width: 14; stroke-linejoin: round }
.cord { fill: none; stroke: var(--player); stroke-width: 1.2; opacity: 0.35 }

.note rect { fill: var(--player); stroke: rgb(0 0 0 / 0.35); stroke-width: 1.5 }
.note text { fill: var(--night); font-size: 14px; font-weight: 500 }
.note.low rect { fill: var(--gold) }
.note.low text { font-size: 24px; font-weight: 700 }
