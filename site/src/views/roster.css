.roster {
  --across: 10;
  display: grid;
  grid-template-columns: repeat(var(--across), minmax(0, 1fr));
  gap: 5px;
  margin: 10px 0 0;
  padding: 0;
  list-style: none;
}

.thinned { --across: 8 }
.few { --across: 6 }

button {
  position: relative;
  display: flex;
  flex-direction: column;
  align-items: stretch;
  justify-content: start;
  gap: 0;
  width: 100%;
  height: 100%;
  padding: 2px;
  border: 1px solid var(--border);
  border-radius: 8px;
  background: var(--card);
  text-align: center;
}

button:hover, .noticed { outline: 1px solid var(--muted-foreground); background: var(--water) }
.mark { position: absolute; top: 0; left: 4px; font-size: 0.8rem }
.plan-keep { border-color: var(--gold); color: var(--gold) }
.plan-offer { border: 1px dashed var(--sky); color: var(--sky) }

.sketched { position: absolute; top: 0; right: 4px; font-size: 0.62rem }
.name { display: block; font-size: 0.78rem }
.variety { display: block; font-size: 0.7rem; line-height: 1.15 }
.unseen { display: grid; place-items: center; aspect-ratio: 5 / 2; color: #6b8078; font: italic 1.1rem var(--font-heading) }

/* A narrow card's sketch has no free corners, so the mark and the week get a line above it. */
@media (max-width: 1200px) {
  button { padding-top: 1rem }
  .mark, .sketched { line-height: 0.9rem }
}

@media (max-width: 900px) {
  .roster { --across: 5 }
  .few { --across: 3 }
}
