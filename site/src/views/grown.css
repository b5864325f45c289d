.then-and-now {
  display: grid;
  grid-template-columns: minmax(0, 1fr) minmax(0, 1.9fr);
  align-items: center;
  width: 100%;
  padding: 8px 12px;
  border: 1px solid var(--border);
  border-radius: var(--radius);
  background: var(--card);
  text-align: center;
}

.then-and-now:hover { background: var(--water) }
.title { display: flex; grid-column: 1 / 3; align-items: baseline; gap: 8px }
.name { font: 1.2rem var(--font-heading) }
.wished { color: var(--gold) }
.points { margin-left: auto; color: var(--gold); font: 1.3rem var(--font-heading) }
.then small { font-size: 0.78rem; white-space: nowrap }
