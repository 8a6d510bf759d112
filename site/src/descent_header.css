header { display: flex; flex-wrap: wrap; align-items: end; justify-content: space-between; gap: 0.75rem 2rem }

.gauges { display: grid; flex: 0 1 28rem; grid-template-columns: repeat(3, minmax(0, 1fr)); gap: 1.25rem; margin: 0 }
.gauges > div { display: block }
dt { display: flex; align-items: center; gap: 0.25rem; color: var(--muted-foreground); font-size: 0.8rem }
dd { margin: 0; font-size: 1.15rem; font-weight: 700; font-variant-numeric: tabular-nums }

.pips { display: flex; gap: 3px; margin-top: 0.25rem }
.pips span { flex: 1; height: 0.375rem; border-radius: 2px; background: var(--border) }
.depth .lit { background: var(--water) }
.bumps .lit { background: var(--bump) }
.lamp .lit { background: var(--primary) }
.lamp .pips { gap: 1px }

.call-off { align-self: start; justify-self: start; color: var(--muted-foreground) }

@media (width < 48rem) {
  hgroup { display: flex; flex: 1; align-items: baseline; justify-content: space-between; gap: 0.5rem }
  h1 { font-size: 1.1rem }
  dd { font-size: 1rem }
}

@media (forced-colors: active) {
  .pips span { border: 1px solid }
  .pips .lit { background: CanvasText }
}
