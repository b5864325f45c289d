.hints { display: grid; flex: 1 1 31rem; line-height: 1rem }

/* Its room is kept while it's empty, so that a move doesn't shift the cards under the pointer. */
.hints small { min-height: 1rem; font-size: 0.78rem; line-height: inherit }
.undone { color: var(--gold) }

@media (max-width: 540px) {
  .hints small { min-height: 2rem }
}

/* Without their icons, all four buttons fit across the narrowest phone. */
@media (max-width: 374px) {
  .toolbar :global(svg) { display: none }
}
