/* Blocks on a map of the field. Each is a pale tray with a dark rim, which its plots lie on. */

.plots:has(> .block-outline) { position: relative; isolation: isolate }
.block-outline { position: absolute; z-index: -1; inset: -2px; border: 0 solid #17140c; background: #d9e2c8 }
.north-edge { border-top-width: 2px }
.south-edge { border-bottom-width: 2px }
.west-edge { border-left-width: 2px }
.east-edge { border-right-width: 2px }

.plot:has(> .block-number) { border-radius: 0 }
.block-number {
  position: relative;
  grid-area: block;
  place-self: start;
  min-width: 1.2em;
  padding-inline: 0.2em;
  border-radius: 0 0 0.35em;
  background: #17140c;
  color: #fff;
  font-size: clamp(0.625rem, 17cqi, 0.95rem);
  font-weight: 600;
  line-height: 1.15;
  text-align: center;
}

/* As in a plot with a figure, each part has a cell of its own, and the plot grows if it has to. */
.plot:has(> .block-number):not(:has(> .figure)) {
  display: grid;
  grid-template: "block" 1fr "letter" auto "icons" 1fr / minmax(0, 1fr);
  gap: 0;
  width: 100%;
  min-height: auto;
  align-self: stretch;
  overflow: clip;
}
.block-number ~ .letter { position: relative; grid-area: letter; line-height: 1.1 }
.block-number ~ .clue-icons { position: relative; grid-area: icons; inset: auto; align-self: end; padding: 0 4cqi 4cqi }
.plot:has(> .figure) > .block-number { border-radius: 0 0.35em 0 0; align-self: end }
