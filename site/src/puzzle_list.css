.puzzles { width: min(680px, 100% - 24px); max-width: none }

footer { display: flex; flex-wrap: wrap; align-items: center; gap: 8px 14px }
p { flex: 1 1 auto; margin: 0; color: var(--faint) }
footer p { flex-basis: 220px }

h3 { padding-block: 14px 10px; border-top: 1px solid var(--edge); font-size: 1.15rem; font-weight: 500 }

ol { display: grid; grid-template-columns: repeat(auto-fill, minmax(clamp(6em, 28%, 130px), 1fr)); gap: 8px; margin: 0; padding: 0; list-style: none }

.handmade li { display: grid; grid-template: 1fr auto / minmax(0, 1fr) }
.kept { margin-top: 10px; font-size: 0.875rem }

.puzzles:not(:has(h3, :global(.has-news))) footer { margin-bottom: 0 }
.puzzles:has(:global(.has-news)) { scroll-padding-block: 100px }
