.pairing { display: grid; grid-template-columns: repeat(3, minmax(0, 1fr)); gap: 6px }
.parents { grid-template-columns: repeat(2, minmax(0, 9rem)); justify-content: space-around }
.pairing > * { display: grid; align-content: start; justify-items: center; gap: 0; line-height: 1.25; text-align: center }
.pairing small { font-size: 0.76rem }

.pairing button { padding: 6px 2px; border: 1px solid var(--border); border-radius: var(--radius); background: var(--card) }
.pairing button:hover { background: var(--water) }
.pairing button[aria-pressed="true"] { border-color: var(--gold); box-shadow: 0 0 0 1px var(--gold); color: var(--gold) }
.primary { height: 42px; margin-top: 4px }
.price { text-align: center }
.lender, .price { color: var(--sky) }

.borrowing { grid-template-columns: minmax(0, 1fr); width: min(46rem, 94vw); padding: min(24px, 4vw) }
.borrowing h3 { font-size: 1.3rem }
.borrowing select { width: auto }
.borrowing :global([role="tablist"]) { flex-wrap: wrap; row-gap: 0 }
.borrowing .pairing { grid-template-columns: repeat(auto-fill, minmax(7.5rem, 1fr)) }
