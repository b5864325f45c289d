.primary { height: 42px; margin-top: 4px }
.price { color: var(--sky); text-align: center }
