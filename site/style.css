@import "stet/look";

@palette { color: #ffc233; gray: warm }

:root {
  --ink: #241719;
  --panel: #1c1213;
  --cream: #fff3dc;
  --faded: #c4ab98;
  --amber: #ffc233;
  --blue: #4aa3ff;
  --red: #ff6a58;
  --radius: 6px;
  --font-heading: "Arial Narrow", "Liberation Sans Narrow", "Roboto Condensed", sans-serif;
}

body { margin: 0; background: var(--panel) }

.game {
  display: grid;
  grid-template: auto minmax(0, 1fr) auto / minmax(0, 1fr);
  height: 100dvh;
  color: var(--cream);
}

.game > header { display: flex; align-items: center; gap: 1.25rem; padding: 0.45rem 1rem }

h1, h2 { margin: 0; text-transform: uppercase; font-weight: 700; letter-spacing: 0.02em }
h1 { font-size: 1.4rem; white-space: nowrap }
h1 em, h2 em { color: var(--blue); font-style: normal }

.stage { position: relative; overflow: hidden }
.stage canvas { position: absolute; inset: 0; width: 100%; height: 100%; cursor: crosshair; touch-action: none }
