.hand { display: flex; flex-wrap: wrap; gap: 0.6rem 0.45rem }
.hand button { width: auto; padding: 0; border-radius: 8px; transition: translate 0.12s }
.hand button:disabled { opacity: 0.75 }
.hand button[aria-pressed=true]:enabled { translate: 0 -8px; box-shadow: 0 0 0 3px var(--card), 0 0 0 6px var(--neon) }

/* If the button itself rose, it would slip out from under the pointer at its edge, and flicker. */
.hand :global(.playing-card) { transition: translate 0.12s }
.hand button[aria-pressed=false]:enabled:hover :global(.playing-card) { translate: 0 -3px }

/* Each move has its own part of one row, whatever else is drawn, so none takes another's place. */
.moves { flex-wrap: nowrap }
.moves button { flex: 0 0 22%; min-width: 0; min-height: 2.75rem; padding-inline: 0.2rem; white-space: normal }
.moves .drink { flex-basis: 18% }
.moves .primary { flex: 1 }
.moves :global(svg) { color: var(--mood) }
.moves [aria-pressed=true] { opacity: 1; box-shadow: inset 0 0 0 2px var(--mood) }
.moves .drink:enabled { box-shadow: inset 0 0 0 2px var(--water) }

@media (width > 64rem) {
  .hand { flex-wrap: nowrap }
  .hand button { flex: 0 1 auto; min-width: 0 }
  .hand :global(.playing-card) { max-width: 100% }
}

@media (width <= 52rem) { .advice { margin-bottom: 0.3rem; font-size: 0.85rem; line-height: 1.3 } }

/* On a phone, each icon goes above its words, so that one row still holds them all. */
@media (width < 36rem) {
  .moves { gap: 0.35rem }
  .moves button { --bottle-height: 1.1rem; flex-direction: column; gap: 0.1rem; min-height: 3.25rem; padding-block: 0; font-size: 0.85rem }
}
