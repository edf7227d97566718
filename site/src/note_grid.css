/* The loop wraps into rows of equal length, and no button is under 24 px. */
.grid { display: grid; grid-template-columns: repeat(var(--across), minmax(24px, 1fr)); gap: 12px 2px }
.of-18 { --across: 18 }
.of-24 { --across: 24 }
.of-30 { --across: 30 }
.of-32 { --across: 32 }

@media (max-width: 960px) {
  .of-18 { --across: 9 }
  .of-24 { --across: 12 }
  .of-30 { --across: 10 }
  .of-32 { --across: 8 }
}

@media (max-width: 379px) {
  .of-24 { --across: 8 }
}

@media (max-width: 339px) {
  .of-30 { --across: 6 }
}

.column { display: grid; gap: 2px; border-radius: 6px }
.is-sounding { background: rgb(255 209 102 / 0.3); box-shadow: 0 0 0 2px var(--gold) }
.column span { display: grid; color: var(--faint); font-size: 11px; line-height: 1.2; text-align: center }
.column b { color: var(--player); font-size: 13px }

button {
  display: block;
  width: 100%;
  min-width: 0;
  height: 30px;
  min-height: 0;
  padding: 0;
  border-radius: 6px;
  background: var(--player-deep);
  color: var(--player);
  font-size: 12px;
  text-align: center;
  touch-action: manipulation;
}

button:hover { filter: brightness(1.35) }
button:focus-visible { outline: 2px solid white; outline-offset: 0 }
button[aria-pressed="true"] { background: var(--gold); color: var(--night); font-size: 15px; font-weight: 700; filter: none }
