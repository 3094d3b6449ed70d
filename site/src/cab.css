.cab {
  display: grid;
  grid-template-columns: 6.5rem minmax(0, 1fr) auto;
  align-items: center;
  gap: 0.2rem 1.25rem;
  padding: 0.5rem max(1rem, (100% - 70rem) / 2) 0.7rem;
  border-top: 2px solid #4a322c;
}

.readout { display: grid; font-family: var(--font-heading); line-height: 1; text-transform: uppercase }
.readout span { color: var(--faded); font-size: 0.85rem; letter-spacing: 0.1em }
.readout strong { color: var(--amber); font-size: 2.6rem; font-variant-numeric: tabular-nums }

.fader { --thumb: 18px; position: relative; padding-top: 1.05rem }

.fader input {
  appearance: none;
  display: block;
  width: 100%;
  height: 2.6rem;
  min-height: 0;
  border-radius: 0;
  margin: 0;
  padding: 0;
  border: 0;
  background:
    repeating-linear-gradient(90deg, var(--panel) 0 2px, transparent 2px 5%),
    linear-gradient(90deg, #b8552a, var(--amber) var(--level), #43302c var(--level));
  background-size: calc(100% - var(--thumb)) 14px;
  background-position: center;
  background-repeat: no-repeat;
  cursor: ew-resize;
  touch-action: none;
}

.fader input::-webkit-slider-thumb {
  appearance: none;
  width: var(--thumb);
  height: 2rem;
  border: 2px solid var(--ink);
  border-radius: 5px;
  background: var(--cream);
  box-shadow: none;
}

.fader input::-moz-range-thumb {
  box-sizing: border-box;
  width: var(--thumb);
  height: 2rem;
  border: 2px solid var(--ink);
  border-radius: 5px;
  background: var(--cream);
  box-shadow: none;
}

.drop {
  height: 3rem;
  padding: 0 1.4rem;
  border: 0;
  background: #c5392a;
  box-shadow: 0 4px 0 #741d15;
  color: white;
  font: 700 1.25rem var(--font-heading);
  text-transform: uppercase;
}

.drop:active { translate: 0 3px; box-shadow: 0 1px 0 #741d15 }

.flags {
  --color: #e4d3bf;
  --number-width: calc(3ch + 0.375rem);
  position: absolute;
  inset: 0 calc(var(--thumb) / 2) auto;
  height: var(--number-width);
  font: 700 0.9rem/1.25rem var(--font-heading);
  font-variant-numeric: tabular-nums;
  pointer-events: none;
}

.flags > * { position: absolute; translate: -50% 0; background: var(--color) }
.flags > .blue { --color: var(--blue) }

.flag { top: calc(1.25rem + 1px); left: calc(var(--need) * 1%); width: 2px; height: 1.5rem }
.flag.blue { z-index: 1 }

.flags b {
  left: calc(var(--place) * 0.1%);
  width: var(--number-width);
  border: 1px solid var(--panel);
  border-radius: 4px;
  color: var(--ink);
  text-align: center;
}

.advice, .swing { margin: 0; grid-row: 2 }
.advice { grid-column: 1 / 3; padding-right: 11rem; font-size: 1rem }
.swing { grid-column: 2 / 4; justify-self: end; color: var(--faded); font-size: 0.85rem }
.swing b { color: var(--cream); font-variant-numeric: tabular-nums }

@media (max-width: 44rem) {
  .cab { grid-template-columns: auto 1fr auto; column-gap: 0.75rem }
  .fader { --thumb: 26px; grid-area: 2 / 1 / 3 / 4 }
  .readout { grid-area: 3 / 1; min-width: 5.5rem }
  .swing { grid-area: 3 / 2; justify-self: center; text-align: center }
  .drop { grid-area: 3 / 3 }
  .advice { grid-area: 1 / 1 / 2 / 4; height: 2.6em; padding: 0; font-size: 0.9rem; line-height: 1.3 }
}

@media (max-height: 30rem) and (min-width: 44rem) {
  .cab { padding-block: 0.1rem 0.2rem; row-gap: 0 }
  .readout strong { font-size: 1.8rem }
  .drop { height: 2.3rem }
  .advice { font-size: 0.85rem }
}

/* A small phone on its side has the controls in one row, and two lines of advice below them. */
@media (max-height: 30rem) and (max-width: 44rem) and (orientation: landscape) {
  .cab { grid-template-columns: 4.25rem minmax(0, 1fr) 6rem; padding-block: 0.1rem 0.2rem; row-gap: 0 }
  .readout { grid-area: 1 / 1; min-width: 0 }
  .readout strong { font-size: 1.8rem }
  .fader { grid-area: 1 / 2 }
  .drop { grid-area: 1 / 3; height: 2.75rem; padding: 0 }
  .advice { grid-area: 2 / 1 / 3 / 3; height: auto; min-height: 2.4em; font-size: 0.85rem; line-height: 1.2 }
  .swing { grid-area: 2 / 3; font-size: 0.7rem; line-height: 1.2 }
}
