@import "stet/look";

@palette { color: #ffd166; gray: warm }

:root {
  --radius: 10px;
  --font-size: 15px;
  --font-heading: "Iowan Old Style", "Palatino Linotype", Palatino, Georgia, "Liberation Serif", serif;
  --night: #17110e;
  --panel: #221a15;
  --edge: #3b2e25;
  --cream: #f6ead8;
  --faint: #b9a793;
  --gold: #ffd166;
}

body {
  min-height: 100dvh;
  background: radial-gradient(ellipse at 32% 45%, #30211a, var(--night) 65%);
  color: var(--cream);
}

h1, h2, h3 { font-family: var(--font-heading); letter-spacing: 0 }
.page :is(h1, h2, h3), :is(.masthead, main) p { margin-block: 0 }

/* Whatever belongs to one player takes their colors from here. */
.outer { --player: #ee8a62; --player-deep: #5b2a1b }
.inner { --player: #56c2b8; --player-deep: #16433f }

svg text {
  text-anchor: middle;
  dominant-baseline: central;
  font-weight: 700;
  user-select: none;
}

dialog { border: 1px solid var(--edge); background: var(--panel); color: var(--cream) }
dialog h2 { font-size: 1.5rem; font-weight: 500 }

/* In its usual corner, a toast would cover the Hint button. */
.toasts { --toasts-inset: auto auto 1rem 1rem }

/* The layout */

.page { max-width: 1440px; margin-inline: auto; padding: 12px 28px; background: none; color: inherit }

.masthead { display: flex; align-items: center; gap: 18px; min-height: 44px }
.masthead h1 { font-size: 1.6rem; font-weight: 500; white-space: nowrap }
.masthead nav { display: flex; gap: 6px; margin-inline-start: auto }
.masthead p { color: var(--faint); font: italic 1.05rem var(--font-heading) }

main {
  display: grid;
  grid-template-columns: minmax(0, 1fr) clamp(390px, 32vw, 500px);
  grid-template-rows: 1fr auto auto 1fr;
  gap: 12px 36px;
  height: max(100dvh - 68px, 625px);
}

main > * { grid-column: 2 }
.stage { grid-area: 1 / 1 / -1; display: grid; grid-template-columns: minmax(0, 1fr); align-content: center; justify-items: center; gap: 10px }

.intro { align-self: end }
.move-bar { grid-row: 4 }
.intro h2 { font-size: 2rem; font-weight: 500; line-height: 1.2 }
.intro small { margin-inline-end: 4px; color: var(--gold); font-size: 0.55em; font-style: italic }
.intro bdi { display: block; font-size: 1.6rem; overflow: clip; overflow-clip-margin: 0.5em; overflow-wrap: anywhere; white-space: pre-wrap }
.intro > button { margin-inline-start: -8px }
.intro > p { min-height: 3em; color: var(--faint) }
.intro > .notice { color: var(--gold) }

main.damaged { display: flex; flex-direction: column; align-items: center; justify-content: center; gap: 16px; min-height: 70dvh; text-align: center }
.damaged h2 { font-size: 2rem; font-weight: 500 }
.damaged p { max-width: 28em; color: var(--faint) }

.panel { display: grid; grid-template-columns: minmax(0, 1fr); gap: 8px; padding: 12px 16px; border: 1px solid var(--edge); border-radius: 16px; background: var(--panel) }
.panel > :is(header, footer) { display: flex; align-items: center; justify-content: space-between; gap: 6px 10px; flex-wrap: wrap }
.panel h3 { font-size: 1.15rem; font-weight: 500 }
.panel > :is(p, footer) { color: var(--faint); font-size: 0.875rem }

@media (max-width: 900px) {
  :root { --font-size: 14px }
  .page { padding: 8px 12px 24px }
  .panel { padding-inline: 12px }
  .masthead { gap: 6px }
  .masthead h1 { font-size: 1.25rem; line-height: 1.1; white-space: normal }
  .masthead p { display: none }
  main { display: flex; flex-direction: column; height: auto; max-width: 620px; margin-inline: auto }
  .masthead { margin-bottom: 8px }
  .intro { align-self: auto }
  .intro h2 { font-size: 1.6rem }
}

@media (max-width: 379px) {
  .page { padding-inline: 8px }
}

/* Written notes look the same in the tune's card and in the middle of the wheel. */

.stave { fill: none; stroke: var(--edge); stroke-width: 1 }
.heard text, .missing text { font-size: 14px }
.heard circle { fill: var(--player-deep); stroke: var(--player); stroke-width: 1.5 }
.heard text { fill: var(--cream) }
.in-place circle { fill: var(--gold); stroke: var(--gold) }
.in-place text { fill: var(--night) }
.missing circle { fill: var(--night); stroke: var(--gold); stroke-width: 1.2; stroke-dasharray: 3 2.7 }
.missing text { fill: var(--gold); font-weight: 400 }
