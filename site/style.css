@import "stet/look";

@palette { color: #ffc233; gray: warm }

:root {
  --ink: #241719;
  --panel: #1c1213;
  --cream: #fff3dc;
  --faded: #c4ab98;
  --amber: #ffc233;
  --blue: #4aa3ff;
  --red: #ff6a58;
  --radius: 6px;
  --font-heading: "Arial Narrow", "Liberation Sans Narrow", "Avenir Next Condensed",
    sans-serif-condensed, sans-serif;
}

body { margin: 0; background: var(--panel) }

.game {
  display: grid;
  grid-template: auto minmax(0, 1fr) auto / minmax(0, 1fr);
  height: 100dvh;
  background: var(--panel);
  color: var(--cream);
}

.game > header { display: flex; align-items: center; gap: 0.25rem; padding: 0.25rem 0.6rem 0.25rem 1rem }
.game > header p { margin: 0; white-space: nowrap }
.game > header button { color: var(--cream) }
.game > header button:hover { background: #43302c }
.job-title { padding-left: 1rem; color: var(--faded) }

.game > header .clock { margin: 0 0.6rem 0 auto; color: var(--faded); font: 1rem var(--font-heading) }
.clock b { color: var(--cream); font-size: 1.4rem; font-variant-numeric: tabular-nums }
.clock.late b { color: var(--red) }

.game > header .takings { display: flex; align-items: baseline; gap: 1rem; margin-left: auto; font: 1.1rem var(--font-heading) }
.pay { color: var(--amber); font-size: 1.4rem; font-variant-numeric: tabular-nums }
.game > header .takings + .clock { margin-left: 0.75rem }

h1, h2 { margin: 0; font-family: var(--font-heading); text-transform: uppercase; font-weight: 700; letter-spacing: 0.02em }
h1 { font-size: 1.4rem; white-space: nowrap }
h1 em { color: var(--blue); font-style: normal }

.stage { position: relative; overflow: hidden }
.stage canvas { position: absolute; inset: 0; width: 100%; height: 100%; cursor: crosshair; touch-action: none }

/* A tap on one of these is never half of a pinch, whatever another finger does. */
.game > header button, .drop { touch-action: none }

/* Every dialog is a sheet of paper, laid over the yard. */
dialog { border: 0; background: #f9ecd2; box-shadow: 0 1rem 3rem rgb(30 8 12 / 0.5); color: var(--ink) }
dialog::backdrop { background: rgb(36 16 20 / 0.12); backdrop-filter: none }
dialog button { font-weight: 700 }
dialog button:not(.primary, .plain) { background: #ecdab6 }
dialog button:not(.primary, .plain):hover { background: #e0c99c }

/* A night shift's figures need the room that the game's name takes. */
@media (max-width: 58rem) {
  .game > header:has(.takings) h1 { position: absolute; clip-path: inset(50%) }
  .game > header:has(.takings) .job-title { padding-left: 0 }
}

@media (max-width: 44rem) {
  h1 { min-width: 0; overflow: hidden; font-size: 1rem; text-overflow: ellipsis }

  /* The job board is also on the sheet that pausing brings up. */
  .job-title, .game > header [aria-label="Job board"] { display: none }
  .game > header { gap: 0; padding-inline: 0.6rem 0.2rem }
  .game > header .clock { margin-right: 0.2rem; padding-left: 0.5rem; font-size: 0.8rem }
  .clock b, .pay { font-size: 1.05rem }
  .game > header .takings { flex: 1; flex-wrap: wrap; gap: 0 0.7rem; font-size: 0.95rem; line-height: 1.1 }
  .game > header .takings + .clock { margin-left: 0 }
}
