.tile {
  display: grid;
  align-content: start;
  justify-items: center;
  gap: 6px;
  width: 100%;
  height: 100%;
  padding: 12px 4px;
  border: 1px solid var(--edge);
  border-radius: 12px;
  text-align: center;
  white-space: normal;
}

.tile bdi { max-width: 100%; overflow: clip; overflow-clip-margin: 0.5em; overflow-wrap: anywhere; white-space: pre-wrap }
.tile small { color: var(--faint); line-height: 1 }
.tile:hover { background: var(--edge) }
.tile[aria-current="true"] { border-color: var(--gold) }
.tile:has(+ :global(.remove)) { border-radius: 12px 12px 0 0 }

.shape { width: 68px; height: 68px; fill: none; stroke: var(--faint); stroke-width: 6 }
:global(:is(.handmade, .composed)) .shape { content-visibility: auto }
.shape circle { stroke-dasharray: 10 21.4 }
.shape text { fill: var(--faint); stroke: none; font-size: 100px; font-weight: 400 }
.is-found :is(path, circle) { fill: rgb(255 209 102 / 0.14); stroke: var(--gold); stroke-width: 9 }
.is-found text { fill: var(--gold) }
