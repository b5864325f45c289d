.borrowing { grid-template-columns: minmax(0, 1fr); width: min(46rem, 94vw); padding: min(24px, 4vw) }
.borrowing :global([role="tablist"]) { flex-wrap: wrap; row-gap: 0 }
.borrowing :global(.pairing) { --columns: repeat(auto-fill, minmax(7.5rem, 1fr)) }
h3 { font-size: 1.3rem }
select { width: auto }
