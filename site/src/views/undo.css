/* Its room is kept while it's empty, so that a move doesn't shift the cards under the pointer. */
small { min-height: 1rem; font-size: 0.78rem; line-height: inherit }
.undone { color: var(--gold) }

@media (max-width: 540px) {
  small { min-height: 2rem }
}
