.foods { display: grid; grid-template-columns: repeat(3, 1fr); gap: 6px }

.food {
  display: flex;
  flex-direction: column;
  align-items: start;
  gap: 2px;
  padding: 8px 9px;
  border: 1px solid #47635b;
  border-radius: var(--radius);
  background: var(--card);
  line-height: 1.25;
  text-align: left;
}

.food:hover:enabled { border-color: var(--gold) }
.food:disabled { opacity: 0.45 }
.food[aria-pressed="true"] { border-color: var(--gold); background: #33301c; opacity: 1 }
.yield { margin-top: auto; color: var(--gold) }

.dips { display: flex; align-items: center; gap: 5px }
.dips i { width: 18px; height: 18px; border: 2px solid #f2eee2; border-radius: 50%; background: #4a7ea6 }
.dips .spent { opacity: 0.18 }
.dips span { margin-left: 6px; color: var(--muted-foreground) }

.callers { margin: 0; padding: 0; list-style: none; color: var(--muted-foreground) }
.callers strong { color: var(--foreground) }
.offers { color: var(--sky) }

.weeks-end { --level: #86c9a0; padding-top: 12px; border-top: 1px solid var(--border) }
.crowded { --level: var(--coral) }
.forecast { display: flex; justify-content: space-between }
.forecast div { display: flex; align-items: baseline; gap: 6px }
.forecast dd { color: var(--level); font-weight: 600 }
.weeks-end button { height: 42px; margin-top: 4px }
.advice { text-align: center }

/* The notch in the middle is a pond that's exactly full. */
.gauge { position: relative; height: 8px; border-radius: 4px; background: var(--border) }
.gauge span { display: block; height: 100%; border-radius: 4px; background: var(--level); transition: width 0.4s }
.gauge::after { content: ""; position: absolute; inset: -3px 50%; width: 2px; background: var(--foreground) }
