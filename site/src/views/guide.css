.guide { width: min(58rem, 94vw); padding: 24px }
h3 { font-size: 1.4rem }
strong { color: var(--gold) }
.lore { display: grid; grid-template-columns: repeat(auto-fit, minmax(14rem, 1fr)); gap: 12px 24px; padding-bottom: 8px }

.varieties {
  display: grid;
  grid-template-columns: repeat(auto-fill, minmax(min(11rem, 40%), 1fr));
  gap: 8px;
  padding: 0;
  list-style: none;
}

li { display: grid; align-content: start; padding: 8px; border-radius: var(--radius); background: var(--water); text-align: center }
