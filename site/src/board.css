.board { width: min(47rem, 100% - 1.5rem); max-width: none }

header { display: flex; align-items: center; justify-content: space-between; margin-bottom: 1rem }
h2 { font-size: 2.1rem }

.tickets { display: grid; grid-template-columns: repeat(auto-fill, minmax(8.8rem, 1fr)); gap: 0.7rem }

.ticket {
  display: grid;
  grid-template-rows: auto 1fr auto;
  align-items: start;
  justify-content: stretch;
  gap: 0.15rem;
  min-height: 7rem;
  padding: 0.7rem 0.8rem;
  border: 2px solid #d9c4a0;
  border-radius: var(--radius);
  background: #fffaf0;
  text-align: left;
  white-space: normal;
}

/* The night shift has a row to itself. */
.ticket:last-child { grid-column: 1 / -1; min-height: 0 }

.ticket:hover, .ticket[aria-current="true"] { border-color: #8c2f26 }
.ticket strong { font: 700 1.2rem/1.1 var(--font-heading); text-transform: uppercase }
.number { color: #8c2f26; font-family: var(--font-heading); text-align: left }
.result { color: #6b5548; font-size: 0.85rem; font-weight: 400 }
.stars { color: #c47a00; font-size: 1.2rem }
