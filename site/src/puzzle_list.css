.puzzles { width: min(680px, 100% - 24px); max-width: none }

header h2 { flex: none }
header, footer { display: flex; align-items: center; gap: 8px 14px }
footer { flex-wrap: wrap }
p { flex: 1 1 auto; margin: 0; color: var(--faint) }
footer p { flex-basis: 220px }

h3 { padding-block: 14px 10px; border-top: 1px solid var(--edge); font-size: 1.15rem; font-weight: 500 }

ol { display: grid; grid-template-columns: repeat(auto-fill, minmax(min(130px, 28%), 1fr)); gap: 8px; margin: 0; padding: 0; list-style: none }

.tile {
  display: grid;
  align-content: start;
  justify-items: center;
  gap: 6px;
  width: 100%;
  height: 100%;
  padding: 12px 4px;
  border: 1px solid var(--edge);
  border-radius: 12px;
  text-align: center;
  white-space: normal;
}

.tile bdi { max-width: 100%; overflow: clip; overflow-clip-margin: 0.5em; overflow-wrap: anywhere; white-space: pre-wrap }
.tile small { color: var(--faint); line-height: 1 }
.tile:hover { background: var(--edge) }
.tile[aria-current="true"] { border-color: var(--gold) }

.shape { width: 68px; height: 68px; fill: none; stroke: var(--faint); stroke-width: 6 }
:is(.handmade, .composed) .shape { content-visibility: auto }
.shape circle { stroke-dasharray: 10 21.4 }
.shape text { fill: var(--faint); stroke: none; font-size: 100px; font-weight: 400 }
.is-found :is(path, circle) { fill: rgb(255 209 102 / 0.14); stroke: var(--gold); stroke-width: 9 }
.is-found text { fill: var(--gold) }
