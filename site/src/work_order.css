.order { width: min(47rem, 100% - 1.5rem); max-width: none; margin-top: min(11vh, 7rem) }

/* A night shift's pause sheet has four buttons, which need more room to stay on one line. */
.order:has(footer > :nth-child(4)) { width: min(50rem, 100% - 1.5rem) }

.sheet { display: grid; grid-template-columns: 1fr 16.5rem; gap: 0.8rem 1.5rem }

.heading { margin: 0; color: #8c2f26; font: 700 0.85rem var(--font-heading); letter-spacing: 0.12em; text-transform: uppercase }
h2 { font-size: 2.1rem; line-height: 1.15 }
.brief { margin: 0.3rem 0 0.6rem; font-size: 1.02rem; line-height: 1.4 }

ul { margin: 0; padding: 0; list-style: none; font-size: 0.92rem }
li { margin: 0 }
li::before { content: "☆"; margin-right: 0.4rem; color: #a56a00 }

.picker { display: flex; flex-wrap: wrap; align-items: center; gap: 0.3rem 0.6rem; margin-bottom: 0.5rem }
.picker label { font-weight: 700 }
.picker input { width: 5.5rem; font-size: 1rem }
.picker p { margin: 0; color: #b52a1c; font-size: 0.92rem; font-weight: 700 }
.best { margin: 0; font-size: 0.92rem }

dl {
  display: block;
  grid-area: 1 / 2 / 3;
  margin: 0;
  padding-left: 1.5rem;
  border-left: 1px dashed #b69c7c;
  font-size: 0.88rem;
}

dt { color: inherit; font-weight: 700 }
dd { margin: 0.15rem 0 0.7rem; color: #5d463b }
dd:last-child { margin-bottom: 0 }
kbd { margin-right: 0.15rem; border-color: #b69c7c; background: white; color: var(--ink) }
.touch { display: none }

footer { display: flex; flex-wrap: wrap; gap: 0.5rem; align-self: end }

@media (pointer: coarse) {
  .keys { display: none }
  .touch { display: inline }
}

@media (max-width: 40rem) {
  .order { margin-top: 3.5rem }
  .sheet { grid-template-columns: 1fr }
  dl { grid-area: auto; padding: 0.7rem 0 0; border-left: 0; border-top: 1px dashed #b69c7c }
  dt { float: left; margin-right: 0.5rem }
  dd { margin: 0 0 0.35rem }
}

@media (max-height: 30rem) {
  .order { margin-top: auto }
}
