@import "stet/look";

/* The color of a caver's lamp. The build works out the page's other colors from it. */
@palette { color: #f5b041; gray: cool }

:root {
  --chosen: color-mix(in srgb, var(--primary) 12%, transparent);
  --night: #141c2b;
  --rope: #ecd9b0;
  --water: #6fd3f2;
  --bump: #ff7a6b;
  --radius: 0.75rem;
  --font-heading: "Iowan Old Style", "Palatino Linotype", Palatino, Georgia, serif;
}

.main-and-side { display: grid; grid-template-columns: minmax(0, 1fr) 21rem; align-items: start; gap: 1rem }

@media (width < 56rem) {
  .main-and-side { grid-template-columns: minmax(0, 1fr) }

  /* In one column, the cards of both take their turns by what's needed first. */
  .main-and-side > .stack { display: contents }
  .narrow-first { order: -1 }
  .narrow-last { order: 1 }
}

/* A tint can't show what's chosen when colors are forced, so it gets a thick frame. */
@media (forced-colors: active) {
  .plain[aria-pressed=true], [aria-current] { position: relative; forced-color-adjust: auto; color: CanvasText }
  :is(.plain[aria-pressed=true], [aria-current])::after { content: ""; position: absolute; inset: -1px; border: 4px solid Highlight; border-radius: inherit }
}

/* A name may be 40 characters with no space. */
h1, p, .field-error { overflow-wrap: anywhere }

.account { display: flex; align-items: center; gap: 0.5rem; color: inherit; text-decoration: none }
.eyebrow { color: var(--primary-text); font-size: 0.75rem; font-weight: 700; letter-spacing: 0.12em; text-transform: uppercase }
.faces { display: flex; flex-wrap: wrap; gap: 0.25rem }

.sign-in { width: 100%; max-width: 24rem; margin-inline: auto }
.signed-out { visibility: hidden }
.sign-in-again { width: 26rem; border: 0; background: none; box-shadow: none }
.sign-in-again[open] { display: grid; gap: 1rem }
.sign-in-again > .row { order: -1 }
.sign-in-again::backdrop { background: var(--background) }
fieldset[name=code] { display: contents }
