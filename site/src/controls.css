.ring-controls { display: flex; flex-wrap: wrap; align-items: center; justify-content: center; gap: clamp(6px, 2vw, 18px) }
.ring-controls button { min-height: 40px; border-radius: 99px }

.turner { display: flex; align-items: center; border-radius: 99px; background: var(--player-deep); font-weight: 600 }
.turner button { width: clamp(32px, 10vw, 42px); min-width: 0; color: var(--player) }

.prompt {
  display: flex;
  flex-wrap: wrap;
  align-items: center;
  justify-content: center;
  gap: 6px 16px;
  min-height: 44px;
  color: var(--faint);
  text-align: center;
  text-wrap: balance;
}

.advice { color: var(--gold) }
.prompt.solved { color: var(--cream) }
.prompt strong { margin-inline-end: 6px; color: var(--gold); font: italic 500 1.35rem var(--font-heading) }

/* On a phone the buttons go below the count together. */
.move-bar, .move-bar div { display: flex; flex-wrap: wrap; align-items: center; justify-content: end; gap: 2px }
.move-bar { align-self: start; width: 100% }
.move-bar p { margin-inline-end: auto; color: var(--faint); white-space: nowrap }

@media (max-width: 419px) {
  .ring-controls { gap: 4px; font-size: 14px }
  .ring-controls > button { padding-inline: 10px; font-size: inherit }
  .turner button { width: clamp(28px, 25vw - 52px, 42px) }
}
