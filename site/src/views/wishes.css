.wishes {
  display: grid;
  grid-template-columns: repeat(auto-fit, minmax(min(19rem, 100%), 1fr));
  gap: 2px 16px;
  margin: 0;
  padding: 0;
  list-style: none;
}

.wishes li { display: grid; grid-template-columns: 72px minmax(0, 1fr); align-items: center; gap: 6px; line-height: 1.2 }
small { display: block; font-size: 0.76rem }
b { color: var(--gold) }

.outcomes { margin: 0; padding: 0; list-style: none }
