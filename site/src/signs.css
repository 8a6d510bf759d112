/* These are sized in ems, so that a pattern is as large as the text around it. */
.marks { display: inline-flex; align-items: center; gap: 0.3em; min-height: 1em; vertical-align: middle }

.tug {
  display: inline-block;
  width: 0.5em;
  height: 0.5em;
  border-radius: 1em;
  background: currentColor;
  transition: width 120ms;
}

.tug.long { width: 1.3em }
.tug.differs { background: none; box-shadow: inset 0 0 0 max(1.5px, 0.11em) var(--water) }

.action-name { display: inline-flex; align-items: center; gap: 0.5em; font-weight: 600; white-space: nowrap }

.action-icon {
  display: inline-grid;
  flex: none;
  place-items: center;
  width: 1.7em;
  height: 1.7em;
  border-radius: 0.5em;
  background: color-mix(in srgb, currentColor 18%, transparent);
}

.lower { color: #7ddc9a }
.hold { color: #f7c873 }
.left { color: #c3a6ff }
.right { color: #ff9ec1 }

.stars { display: inline-flex; gap: 0.125em; color: var(--input); vertical-align: middle }
.stars > :global(.earned) { color: var(--primary); fill: currentColor }

/* Forced colors take away every shadow, and every background that isn't one of the theme's own. */
@media (forced-colors: active) {
  .tug { background: CanvasText }
  .tug.differs { width: 0.7em; height: 0.7em; border: max(2px, 0.11em) solid Highlight }
  .tug.differs.long { width: 1.6em }
}
