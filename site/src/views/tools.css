.hints { display: grid; flex: 1 1 31rem; line-height: 1rem }

/* Without their icons, all four buttons fit across the narrowest phone. */
@media (max-width: 374px) {
  .toolbar :global(svg) { display: none }
}
