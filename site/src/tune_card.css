.roll { display: block; width: 100% }
.pulse { fill: var(--faint); opacity: 0.6 }
.cursor { fill: var(--gold); opacity: 0.18 }
.veil { display: grid; place-items: center; aspect-ratio: 400 / 96; font: italic 1.05rem var(--font-heading); text-align: center }
label { flex: none; margin-block: -6px; padding-block: 6px; white-space: nowrap }
.encore { color: var(--gold) }
