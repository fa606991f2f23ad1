.hand { display: flex; flex-wrap: wrap; gap: 0.6rem 0.45rem }
.hand button { width: auto; padding: 0; border-radius: 8px; transition: translate 0.12s }
.hand button:disabled { opacity: 0.75 }
.hand button:enabled:hover { translate: 0 -3px }
.hand button[aria-pressed=true]:enabled { translate: 0 -8px; box-shadow: 0 0 0 3px var(--card), 0 0 0 6px #ff4fa3 }

/* These stay in reach on a short screen. */
.moves { position: sticky; bottom: 0; margin-block: -0.5rem; padding-block: 0.5rem; background: var(--card) }
.moves button { flex: 1; min-height: 2.75rem }
.moves .primary { flex: 2 1 12rem }
.moves :global(svg) { color: var(--mood) }
.moves [aria-pressed=true] { opacity: 1; box-shadow: inset 0 0 0 2px var(--mood) }
.moves .drink:enabled { box-shadow: inset 0 0 0 2px var(--water) }

/* On a phone, the two words share one row, and the drink shares the next with the card. */
@media (width < 36rem) {
  .moves :is(.fresh, .tired) { flex-basis: 40% }
  .moves .drink { flex: 1 1 25% }
  .moves .primary { flex-basis: 55% }
}
