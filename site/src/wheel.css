.wheel { position: relative; width: min(100%, max(100dvh - 196px, 420px)) }
#wheel { display: block; width: 100%; overflow: visible; touch-action: none; -webkit-tap-highlight-color: transparent }

/* Once the tune is found, the rings step back and the wheel glows. */
.wheel::before {
  content: "";
  position: absolute;
  inset: 2%;
  border-radius: 50%;
  box-shadow: 0 0 70px 6px rgb(255 190 80 / 0.4), 0 0 0 2px var(--gold);
  opacity: 0;
  transition: opacity 1.2s;
  pointer-events: none;
}

.is-solved::before { opacity: 1 }
.note { transition: opacity 1.2s }
.is-solved .note:not(.low) { opacity: 0.5 }

.track { fill: none; stroke: #0f0b09 }

/* A thick stroke in the same color rounds the tray's corners. */
.tray { fill: var(--player-deep); stroke: var(--player-deep); stroke-width: 14; stroke-linejoin: round }
.cord { fill: none; stroke: var(--player); stroke-width: 1.2; opacity: 0.35 }

.note rect { fill: var(--player); stroke: rgb(0 0 0 / 0.35); stroke-width: 1.5 }
.note text { fill: var(--night); font-size: 21px; font-weight: 500 }
.note.low rect { fill: var(--gold) }
.note.low text { font-size: 27px; font-weight: 700 }

.fragment { cursor: grab; outline: none }
.fragment:hover .tray, .fragment[aria-pressed="true"] .tray { filter: brightness(1.35) }

.outline { fill: none; stroke: transparent; stroke-width: 3; stroke-linejoin: round; transition: stroke 0.15s }
.is-offered .outline { stroke: var(--player); stroke-width: 2; stroke-dasharray: 7 7 }
.is-hinted .outline { stroke: var(--gold); stroke-width: 4; stroke-dasharray: none; filter: drop-shadow(0 0 8px var(--gold)) }
.fragment[aria-pressed="true"] .outline { stroke: var(--cream) }
.fragment:focus-visible .outline { stroke: white; stroke-width: 5 }

/* A struck bar lights up at once, and fades as it rings. */
.note rect { transition: fill 0.45s ease-out }
.note.is-struck rect { fill: white; transition: none }

.playhead { fill: var(--cream); pointer-events: none; transition: rotate 0.11s linear }
.playhead line { stroke: var(--cream); stroke-width: 2; opacity: 0.3 }

.hub {
  position: absolute;
  inset: 42.5%;
  width: 15%;
  height: 15%;
  padding: 0;
  border: 1px solid var(--edge);
  border-radius: 50%;
  background: var(--panel);
  color: var(--cream);
}

.hub:hover { background: var(--edge) }
.hub-icon { position: absolute; inset: 30%; margin: 0; width: 40%; height: 40%; fill: currentColor }
