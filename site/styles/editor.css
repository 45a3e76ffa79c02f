/* Laying out a field. */

.seed-tray { display: flex; flex-wrap: wrap; gap: 0.4rem }
.seed-tray button { height: auto; padding: 0.4rem 0.55rem; max-width: 100%; white-space: normal; text-align: start }
.seed-tray small { flex: none; font-variant-numeric: tabular-nums }
.seed-tray [aria-pressed=true] { outline: 2px solid var(--primary); outline-offset: -1px }
.tools { justify-content: center; --gap: 0.25rem }

button.plot { display: block; width: 100%; height: auto; min-height: 0; padding: 0; cursor: pointer; user-select: none }
button.plot:hover { filter: brightness(1.08) }
button.plot:focus-visible { outline: 3px solid #fff; outline-offset: 0 }

@media (prefers-reduced-motion: no-preference) {
  button.plot :is(.crop, .letter) { animation: sprout 160ms ease-out }
}
@keyframes sprout { from { opacity: 0; scale: 0.6 } }
