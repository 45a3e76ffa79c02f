/* A harvest's report. */

.whose { align-items: center; --gap: 1.25rem }
.whose label { display: flex; align-items: center; gap: 0.6rem; min-width: 0; white-space: nowrap }
.whose select { min-width: 0 }
.whose blockquote { flex: 1 1 18rem }

.verdict {
  display: flex;
  align-items: center;
  gap: 1rem;
  padding: 1rem 1.25rem;
  border-radius: 0.75rem;
  background: var(--warning-soft);
}
.verdict > svg { flex: none; width: 2rem; height: 2rem; color: var(--warning) }
.verdict.right { background: var(--success-soft) }
.verdict.right > svg { color: var(--success) }
.verdict h2 { font: 700 1.4rem / 1.25 var(--font-heading) }
.verdict p { max-width: none; margin: 0.2rem 0 0 }

.plot .stake { position: relative; grid-area: stake; border-radius: 0 0 0.45em; box-shadow: 0 0 0 1px #fff; font-size: clamp(0.55rem, 18cqi, 1rem) }
.bonus { position: relative; grid-area: bonus; align-self: end; padding-bottom: 5cqi; color: inherit; font-size: min(15cqi, 0.8rem); text-align: center }
@media (max-width: 40rem) {
  .bonus { display: none }
}

@media (prefers-reduced-motion: no-preference) {
  .harvesting { animation: turn-over 400ms ease-out backwards }
}
@keyframes turn-over { from { opacity: 0; rotate: y 90deg } }

.rank-chart { display: grid; grid-template-columns: minmax(0, 1fr) 22% minmax(0, 1fr); direction: ltr }
.rank-chart h3 { margin: 0 0 0.25rem; color: var(--muted-foreground); font-size: 0.8rem }
.rank-chart ol { display: grid; margin: 0; padding: 0 }
.rank-chart li {
  display: flex;
  align-items: center;
  justify-content: space-between;
  gap: 0.3rem;
  min-width: 0;
  height: 2.6rem;
  margin-block: 0.25rem;
  padding-inline: 0.5rem;
  border: 1px solid var(--border);
  border-radius: 0.5rem;
  background: var(--card);
}
.rank-chart .variety-name { display: block; overflow: hidden; text-overflow: ellipsis; white-space: nowrap }
.rank-chart svg { width: 100%; height: 0; min-height: 100% }
.rank-chart path { fill: none; stroke: var(--variety); stroke-width: 5; vector-effect: non-scaling-stroke }

.pairs { display: grid; gap: 0.75rem; padding: 0; list-style: none }
.pairs li { margin: 0; padding-inline-start: 0.75rem; border-inline-start: 3px solid var(--input) }
.pairs .wrong { border-color: var(--warning-mark) }
.pairs p { margin: 0; color: var(--muted-foreground) }

/* In a table, names take only the room that the figures leave. */
table .wrap { min-width: 5rem }
@media (max-width: 40rem) {
  .averages :is(th, td) { padding-inline: 0 }
  .averages .variety-name { max-width: 40vw; overflow: hidden }
}

.mini-map { display: block; width: auto; height: 2.75rem; margin-block: 0.25rem }
.mini-map rect { fill: var(--variety) }

.bar { display: inline-grid; grid-template-columns: clamp(4rem, 11vw, 9rem) minmax(5rem, auto); align-items: center; gap: 0.5rem }
.bar .track { height: 0.5rem; border-radius: 1rem; background: var(--secondary) }
.bar .track span { display: block; height: 100%; border-radius: inherit; background: var(--poor-soil) }
/* On a tablet, the group's words and figures need the bars' room. */
@media (40rem < width < 66rem) {
  .group .bar { grid-template-columns: auto }
  .group .track { display: none }
}

.method { display: grid; padding-block: 0.35rem }
button.plot[aria-pressed=true] { outline: 4px solid #201c12; outline-offset: -1px; scale: 0.9 }
