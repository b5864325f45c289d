.titled { display: grid; gap: 10px; max-width: none }
h2 { font-size: 1.9rem }

/* The gap does the spacing, but a table needs its own margins to line up with the text. */
.titled > :global(:not(.data-table)) { margin: 0 }
