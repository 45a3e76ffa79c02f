/* Laying out a field. */

.seed-tray { display: flex; flex-wrap: wrap; gap: 0.4rem }
.seed-tray button { height: auto; padding: 0.4rem 0.55rem; max-width: 100%; white-space: normal; text-align: start }
.seed-tray small { flex: none; font-variant-numeric: tabular-nums }
.seed-tray [aria-pressed=true] { outline: 2px solid var(--primary); outline-offset: -1px }
.job-switch { align-self: start; justify-self: start }
.presets, .block-tray { --gap: 0.25rem; gap: var(--gap) }
.block-tray button { gap: 0.25rem; padding: 0.35rem }
.block-tray .block-number { min-width: 1.6em; border-radius: 0.35em; font-size: 0.85rem; line-height: 1.6 }
.tools { justify-content: center; --gap: 0.25rem }

button.plot { display: block; width: 100%; height: auto; min-height: 0; padding: 0; cursor: pointer; user-select: none }
button.plot:hover { filter: brightness(1.08) }
button.plot:focus-visible { outline: 3px solid #fff; outline-offset: 0 }

@media (prefers-reduced-motion: no-preference) {
  button.plot :is(.crop, .letter) { animation: sprout 160ms ease-out }
}
@keyframes sprout { from { opacity: 0; scale: 0.6 } }
