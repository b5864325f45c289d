.record { grid-template-columns: minmax(0, 1fr); width: min(23rem, 94vw); padding: min(24px, 3vw) }
.record :global(:is(th, td)) { padding-inline: 4px }
