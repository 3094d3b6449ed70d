.slip {
  --tooth: 7px;
  width: min(24rem, 100% - 1.5rem);
  padding: 1.8rem 1.5rem;
  border-radius: 0;
  background: #fffdf6;
  font: 0.92rem/1.5 ui-monospace, "DejaVu Sans Mono", Menlo, Consolas, monospace;
  mask: conic-gradient(from -45deg at bottom, #0000, #000 1deg 89deg, #0000 90deg) 50% / calc(2 * var(--tooth)) 100%;
}

@media (prefers-reduced-motion: no-preference) {
  .slip { animation: print 0.7s steps(14) }
}

@keyframes print { from { clip-path: inset(0 0 100% 0) } to { clip-path: inset(0) } }

header { display: block; margin: 0; text-align: center }
header:focus-visible { outline: none; box-shadow: none }
h2 { font-size: 1.8rem }
p, li { margin: 0 }

.lines, .sums, .goals, .outcome { margin: 0.7rem 0 0; padding: 0.7rem 0 0; border-top: 2px dashed #cbbfae; list-style: none }
.line { display: flex; justify-content: space-between; gap: 1rem }
.line.blue { color: #0b5fc9; font-weight: 700 }
.total { font-size: 1.25rem; font-weight: 700; text-transform: uppercase }
.nothing { text-align: center }

.goals li { color: #7c6d62 }
.goals li.earned { color: inherit }
.goals span { font-size: 1.3rem; line-height: 1 }
.earned span { color: #d98a00 }

.outcome { text-align: center }
.tally, .new-best { font-weight: 700 }
.new-best { color: #a35f00 }

.remark {
  margin: 1.1rem 0 1.2rem;
  color: #b52a1c;
  font: italic 700 1.15rem Georgia, "DejaVu Serif", serif;
  text-align: center;
  rotate: -2.5deg;
}

/* The buttons stay in view when the receipt is too long for the screen. */
footer {
  position: sticky;
  bottom: -1.8rem;
  display: flex;
  flex-wrap: wrap;
  justify-content: center;
  gap: 0.5rem;
  margin: -0.5rem 0 -1.8rem;
  padding: 0.5rem 0 1.8rem;
  background: inherit;
  font-family: var(--font-sans);
}
