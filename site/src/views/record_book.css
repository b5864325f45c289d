.record { display: grid; grid-template-columns: minmax(0, 1fr); gap: 10px; width: min(23rem, 94vw); max-width: none; padding: min(24px, 3vw) }
.record > * { margin: 0 }
h2 { font-size: 1.9rem }
.record :global(:is(th, td)) { padding-inline: 4px }
