.puzzles { width: min(680px, 100% - 24px); max-width: none }

footer { display: flex; flex-wrap: wrap; align-items: center; gap: 8px 14px }
p { flex: 1 1 auto; margin: 0; color: var(--faint) }
footer p { flex-basis: 220px }

h3 { padding-block: 14px 10px; border-top: 1px solid var(--edge); font-size: 1.15rem; font-weight: 500 }

ol { display: grid; grid-template-columns: repeat(auto-fill, minmax(clamp(6em, 28%, 130px), 1fr)); gap: 8px; margin: 0; padding: 0; list-style: none }

.tile {
  display: grid;
  align-content: start;
  justify-items: center;
  gap: 6px;
  width: 100%;
  height: 100%;
  padding: 12px 4px;
  border: 1px solid var(--edge);
  border-radius: 12px;
  text-align: center;
  white-space: normal;
}

.tile bdi { max-width: 100%; overflow: clip; overflow-clip-margin: 0.5em; overflow-wrap: anywhere; white-space: pre-wrap }
.tile small { color: var(--faint); line-height: 1 }
.tile:hover { background: var(--edge) }
.tile[aria-current="true"] { border-color: var(--gold) }

.handmade li { display: grid; grid-template: 1fr auto / minmax(0, 1fr) }
.tile:has(+ .remove) { border-radius: 12px 12px 0 0 }
.remove { min-height: 36px; border: 1px solid var(--edge); border-top: 0; border-radius: 0 0 12px 12px; color: var(--faint); font-size: 0.875rem; text-align: center }
.remove:hover { background: var(--edge); color: var(--cream) }
.kept { margin-top: 10px; font-size: 0.875rem }

/* Until it has something to say, it's there just for a screen reader to listen to. */
.removal { margin: 0 }
.puzzles:not(:has(h3, .has-news)) footer { margin-bottom: 0 }

/* It comes after the tiles, so as not to push them down, and stays in sight as the list scrolls. */
.removal.has-news {
  position: sticky;
  inset-block: 0;
  z-index: 1;
  display: flex;
  align-items: center;
  gap: 14px;
  min-height: 52px;
  margin-block: 12px;
  padding: 6px 8px 6px 14px;
  border-radius: 12px;
  background: var(--edge);
  box-shadow: 0 0 12px var(--night);
}

.removal p { min-width: 0; overflow: clip; color: var(--cream); overflow-wrap: anywhere }
.puzzles:has(.has-news) { scroll-padding-block: 100px }

.shape { width: 68px; height: 68px; fill: none; stroke: var(--faint); stroke-width: 6 }
:is(.handmade, .composed) .shape { content-visibility: auto }
.shape circle { stroke-dasharray: 10 21.4 }
.shape text { fill: var(--faint); stroke: none; font-size: 100px; font-weight: 400 }
.is-found :is(path, circle) { fill: rgb(255 209 102 / 0.14); stroke: var(--gold); stroke-width: 9 }
.is-found text { fill: var(--gold) }
