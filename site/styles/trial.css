/* The list of trials, and the frame of a trial's screen. */

/* A name may be wider than a phone, with no space to break at. On the whole page, this would break figures too. */
h1, h2, h3, p, blockquote, .variety-name, .pairs b, .seed-tray button, .wrap { overflow-wrap: anywhere }
/* A few can't be broken at all, such as a chain of joined emoji, and are cut off instead. */
main { overflow-x: clip }
blockquote { margin: 0; padding-inline-start: 0.75rem; border-inline-start: 3px solid var(--border); white-space: pre-line }

.part { display: grid; grid-template-columns: minmax(0, 1fr); gap: 1.75rem; align-content: start }
.workbench, .halves { display: grid; grid-template-columns: minmax(0, 1fr); gap: 1.75rem 2.5rem; align-items: start }
@media (min-width: 56rem) {
  .workbench { grid-template-columns: minmax(0, 3fr) minmax(0, 2fr) }
  .halves { grid-template-columns: repeat(2, minmax(0, 1fr)) }
}

.tiles {
  display: grid;
  grid-template-columns: repeat(auto-fill, minmax(min(17rem, 100%), 1fr));
  gap: 1.25rem;
  padding: 0;
  list-style: none;
}
.tiles > li { margin: 0 }

.join { display: flex; flex-flow: row wrap; align-items: start; gap: 0.5rem }
.join > div { width: 11rem }

.trial-card { position: relative; display: grid; gap: 0.5rem; align-content: start }
.trial-card:hover { border-color: var(--primary) }
.trial-card > * { margin: 0 }
.trial-card h2 { margin-top: 0.35rem }
.trial-card a { color: inherit; text-decoration: none }
.trial-card a::after { content: ""; position: absolute; inset: 0 }

.stages { display: flex; align-items: center; padding: 0; list-style: none }
.stages li { margin: 0; color: var(--muted-foreground); font-size: 0.85rem }
.stages li + li::before { content: "›" / ""; margin-inline: 0.6rem; color: var(--muted-foreground); font-size: 0.85rem; font-weight: 400 }
.stages [aria-current] { color: var(--primary-text); font-size: 1rem; font-weight: 700 }

.controls { padding: 0.75rem 1rem; border-radius: var(--radius); background: var(--selected) }
.controls p { flex: 1 1 16rem; max-width: none }
.hand-over [role=listbox] { max-height: 45dvh; overflow-y: auto }
.hand-over [role=option] { padding-block: 0.4rem; white-space: normal }
.roster li { align-items: center }

.invitation { align-items: center; justify-items: center; padding-block: 2.5rem; text-align: center }
.invitation button { align-self: center }
.code { font: 700 clamp(2rem, 5.5vw, 4rem) / 1.2 ui-monospace, monospace; letter-spacing: 0.06em; color: var(--primary-text) }

@media (max-width: 40rem) {
  [role=tablist] { flex-wrap: wrap; gap: 0 0.75rem }
}
