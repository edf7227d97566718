.puzzles { width: min(680px, 100% - 24px); max-width: none }

footer { display: flex; flex-wrap: wrap; align-items: center; gap: 8px 14px }
p { flex: 1 1 auto; margin: 0; color: var(--faint) }
footer p { flex-basis: 220px }

h3 { padding-block: 14px 10px; border-top: 1px solid var(--edge); font-size: 1.15rem; font-weight: 500 }

ol { display: grid; grid-template-columns: repeat(auto-fill, minmax(clamp(6em, 28%, 130px), 1fr)); gap: 8px; margin: 0; padding: 0; list-style: none }

.handmade li { display: grid; grid-template: 1fr auto / minmax(0, 1fr) }
.remove { min-height: 36px; border: 1px solid var(--edge); border-top: 0; border-radius: 0 0 12px 12px; color: var(--faint); font-size: 0.875rem; text-align: center }
.remove:hover { background: var(--edge); color: var(--cream) }
.kept { margin-top: 10px; font-size: 0.875rem }

/* Until it has something to say, it's there just for a screen reader to listen to. */
.removal { margin: 0 }
.puzzles:not(:has(h3, .has-news)) footer { margin-bottom: 0 }

/* It comes after the tiles, so as not to push them down, and stays in sight as the list scrolls. */
.removal.has-news {
  position: sticky;
  inset-block: 0;
  z-index: 1;
  display: flex;
  align-items: center;
  gap: 14px;
  min-height: 52px;
  margin-block: 12px;
  padding: 6px 8px 6px 14px;
  border-radius: 12px;
  background: var(--edge);
  box-shadow: 0 0 12px var(--night);
}

.removal p { min-width: 0; overflow: clip; color: var(--cream); overflow-wrap: anywhere }
.puzzles:has(.has-news) { scroll-padding-block: 100px }
