.lane :global([role="tablist"]) { flex-wrap: wrap; row-gap: 0 }
.greeting { margin: 10px 0; font: italic 1.1rem var(--font-heading) }

.grown {
  display: grid;
  grid-template-columns: repeat(auto-fill, minmax(260px, 1fr));
  gap: 8px;
  margin: 0;
  padding: 0;
  list-style: none;
}

.noticed { border-radius: var(--radius); outline: 1px solid var(--muted-foreground) }
.verdict h2 { font-size: 1.7rem }
.score strong { color: var(--gold); font: 3rem / 1 var(--font-heading) }
.total strong { color: var(--gold); font: 1.6rem / 1 var(--font-heading) }
