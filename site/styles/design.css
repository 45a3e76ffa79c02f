/* The form in which a trial is designed. */

form.design { max-width: none }
.design .columns { --column-width: 10rem; --gap: 0.75rem }
.variety-fields, .clue-fields, .side-fields { display: grid; gap: 0.5rem; align-items: start }
.variety-fields { grid-template-columns: auto minmax(0, 1fr) 7rem auto }
.variety-fields .stake { margin-top: 0.35rem }
.clue-fields { grid-template-columns: repeat(2, minmax(0, 1fr)) auto }
.side-fields { grid-template-columns: repeat(2, minmax(0, 1fr)) }
.design :is(input:not([type=checkbox]), select) { width: 100%; min-width: 0 }

.plot input {
  position: absolute;
  inset: 0;
  height: 100%;
  min-height: 0;
  padding: 0;
  border: 0;
  outline-offset: -3px;
  background: none;
  box-shadow: none;
  color: inherit;
  font-size: clamp(0.75rem, 24cqi, 1.15rem);
  font-weight: 600;
  text-align: center;
}

/* A message wouldn't fit in a plot, so the plot is marked, and one message goes under the map. */
.plot .field-error { position: absolute; clip-path: inset(50%) }
.plot:has(.field-error) { outline: 3px solid #d92d20; outline-offset: -3px }
.soil-help { display: none }
.field-frame:has(.field-error) + .soil-help { display: block }
