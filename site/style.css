@import "stet/look";
@import "./styles/field.css";
@import "./styles/blocks.css";
@import "./styles/design.css";
@import "./styles/editor.css";
@import "./styles/report.css";
@import "./styles/trial.css";

/* The build works out the page's colors from this one. `stet doc PAGE-PARTS.look` has the other settings, and the classes. */
@palette { color: #3f6b2a; gray: warm }

:root { --font-heading: "Iowan Old Style", "Palatino Linotype", Charter, Georgia, serif }

.welcome { max-width: 62rem; min-height: 100dvh; margin-inline: auto; padding: 2rem 1rem; align-content: center; align-items: center }
.welcome h1 { font-size: clamp(2rem, 5vw, 3rem); line-height: 1.1 }
@media (width < 56rem) {
  .welcome [aria-hidden]:has(.field-frame) { display: none }
}

.own-name { max-width: 12rem; overflow: hidden; text-overflow: ellipsis }

.sign-in { width: 100%; max-width: 24rem; margin-inline: auto }
.signed-out { visibility: hidden }
.sign-in-again { width: 26rem; border: 0; background: none; box-shadow: none }
.sign-in-again[open] { display: grid; gap: 1rem }
.sign-in-again > .row { order: -1 }
.sign-in-again::backdrop { background: var(--background) }
fieldset[name=code] { display: contents }
