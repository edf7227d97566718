.help { width: min(640px, 100% - 24px); max-width: none; line-height: 1.55 }

p, ul { margin-block: 12px }
strong { color: var(--gold) }
.source { color: var(--faint); font: italic 1rem var(--font-heading) }
div :global(dl) { display: block; columns: 2; column-gap: 32px; margin: 0 }
