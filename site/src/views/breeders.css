.pairing { display: grid; grid-template-columns: var(--columns, repeat(3, minmax(0, 1fr))); gap: 6px }
.pairing > * { display: grid; align-content: start; justify-items: center; gap: 0; line-height: 1.25; text-align: center }
.pairing small { font-size: 0.76rem }

.pairing button { padding: 6px 2px; border: 1px solid var(--border); border-radius: var(--radius); background: var(--card) }
.pairing button:hover { background: var(--water) }
.pairing button[aria-pressed="true"] { border-color: var(--gold); box-shadow: 0 0 0 1px var(--gold); color: var(--gold) }
.lender { color: var(--sky) }
