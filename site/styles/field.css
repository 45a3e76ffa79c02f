/* Maps of a field. Their colors are the same in dark mode, as a photograph's would be. */

.variety-0 { --variety: #f3c548 }
.variety-1 { --variety: #79b8ec }
.variety-2 { --variety: #ee8f73 }
.variety-3 { --variety: #6dcca8 }
.variety-4 { --variety: #c0a0e6 }
.variety-5 { --variety: #f7b3d2 }
.variety-6 { --variety: #c2d95f }
.variety-7 { --variety: #bcc3cc }

.feature-slope { --feature: #6b4626 }
.feature-wet { --feature: #226fb0 }
.feature-shade { --feature: #2b4a4f }
.feature-stones { --feature: #666d78 }
.feature-manure { --feature: #5c7d12 }
.feature-traffic { --feature: #a1441f }

.stake {
  display: inline-grid;
  flex: none;
  place-items: center;
  width: 1.6em;
  height: 1.6em;
  border-radius: 0.35em;
  background: var(--variety);
  color: #201c12;
  font-weight: 700;
  line-height: 1;
}
.variety-name { display: inline-flex; align-items: center; gap: 0.4rem }
.variety-key { --gap: 1rem }

.field-frame {
  width: 100%;
  margin-inline: auto;
  padding: 0.35rem 0.75rem 0.75rem;
  border-radius: 1rem;
  background: linear-gradient(160deg, #557a38, #3f602c);
  print-color-adjust: exact;
}
.north {
  display: flex;
  align-items: center;
  justify-content: center;
  gap: 0.3rem;
  margin-bottom: 0.3rem;
  color: #fff;
  font-size: 0.7rem;
  letter-spacing: 0.12em;
  text-transform: uppercase;
}

/* East is on the right in every language. */
.plots { display: grid; gap: 4px; direction: ltr }
.plot {
  position: relative;
  container-type: inline-size;
  aspect-ratio: 1;
  min-width: 0;
  overflow: hidden;
  border-radius: 8%;
  background: repeating-linear-gradient(90deg, #dcc59c 0 11%, #d1b88b 11% 14.3%);
  color: #201c12;
}
.tint, .crop, .letter { position: absolute; inset: 0 }
.tint { background: var(--feature) }
.crop { background: repeating-linear-gradient(90deg, #0000 0 11%, #0000000d 11% 14.3%) var(--variety) }
.letter { display: grid; place-items: center; font-size: max(34cqi, 0.7rem); font-weight: 700 }

.clue-icon {
  display: inline-grid;
  flex: none;
  place-items: center;
  width: 1.9rem;
  aspect-ratio: 1;
  border-radius: 50%;
  background: var(--feature);
  color: #fff;
}
.clue-icon svg { width: 62%; height: auto }
.slope-icon { fill: none; stroke: currentColor; stroke-width: 2.5; stroke-linecap: round; stroke-linejoin: round }
.clue-icons { position: absolute; inset: auto 4cqi 4cqi; display: flex; flex-wrap: wrap-reverse; gap: 2cqi }
.clue-icons .clue-icon { width: min(28cqi, 1.5rem) }

.clues { display: grid; gap: 0.75rem; margin: 0; padding: 0 }
.clues li { display: flex; align-items: center; gap: 0.75rem }
.clues b { font-weight: 550 }
.clues small { display: block; color: var(--muted-foreground) }
.clue-key { display: flex; flex-wrap: wrap; justify-content: center; gap: 0.4rem 1rem; padding: 0; font-size: 0.8rem }
.clue-key li { display: flex; align-items: center; gap: 0.4rem; margin: 0 }
.clue-key .clue-icon { width: 1.25rem }

/* A field of any shape fills the same box on a card. */
.thumbnail .field-frame { max-width: none !important; padding: 0.5rem; border-radius: 0.6rem }
.thumbnail .north { display: none }
.thumbnail .plots { height: 9rem; gap: 2px }
.thumbnail .plot { aspect-ratio: auto; border-radius: 3px }
.thumbnail .clue-icons .clue-icon { width: 0.85rem }
.thumbnail .clue-icons { inset: auto 2px 2px }

/* Poor soil is orange and rich soil is teal, which people who are color-blind can tell apart too. */
:root { --poor-soil: #dd8f45; --plain-soil: #f7f2e4; --rich-soil: #45ab9b }
.plot.bare { background: var(--plain-soil) }
.shade { position: absolute; inset: 0; background: var(--poor-soil) }
.shade.rich { background: var(--rich-soil) }

/* Each part of a plot with a figure has a cell of its own, so the plot grows if many clues share it. */
.plot:has(> .figure) {
  display: grid;
  grid-template: "stake icons" 1fr "figure figure" auto "bonus bonus" 1fr "block block" auto / auto minmax(0, 1fr);
  gap: 0;
  align-items: start;
  justify-content: stretch;
  width: 100%;
  min-height: auto;
  align-self: stretch;
  overflow: clip;
}
.plot:has(> .figure) > .clue-icons { position: relative; grid-area: icons; inset: auto; flex-wrap: wrap; justify-content: end; padding: 3cqi 3cqi 0 0 }
.figure { position: relative; grid-area: figure; font-size: clamp(0.7rem, 24cqi, 1.5rem); line-height: 1.2; text-align: center }

.soil-key { display: flex; align-items: center; justify-content: center; gap: 0.6rem; max-width: none; font-size: 0.8rem }
.soil-key span {
  width: 8rem;
  height: 0.6rem;
  border-radius: 1rem;
  background: linear-gradient(90deg, var(--poor-soil), var(--plain-soil), var(--rich-soil));
}
