.editor { width: min(1040px, 100% - 16px); max-width: none; padding-inline: clamp(16px, 2.5vw, 24px) }

p { margin-block: 8px 12px; color: var(--faint) }
b { color: var(--player) }

.choice { display: flex; flex-wrap: wrap; align-items: center; gap: 4px 10px }
.choice button { min-width: 36px; min-height: 30px }
.settings { align-items: end; --gap: 12px 20px }
.title { flex: 1 1 240px }
.title small { display: inline; margin-inline-start: 6px; color: var(--faint); font-weight: 400 }

/* On a phone the notes scroll, and these stay in reach. */
.editor { padding-bottom: 0; scroll-padding-bottom: 80px }
footer { position: sticky; bottom: 0; display: flex; flex-wrap: wrap; justify-content: space-between; gap: 8px; margin: 4px -4px 0; padding: 12px 4px 16px; background: var(--panel) }
.refusal { flex: 1 0 100%; margin: 0; color: var(--gold) }
