header { flex-wrap: nowrap }
hgroup { min-width: 0 }

.lives { display: flex; flex: none; gap: 0.2rem; color: #ff4fa3 }
.lives :global(svg) { width: clamp(1.4rem, 4vw, 2rem); height: auto; fill: currentColor }
.lives .spent { color: var(--border) }

.sum {
  display: grid;
  grid-template-columns: repeat(3, minmax(0, 1fr) auto) minmax(0, 1fr);
  padding-bottom: 0.5rem;
  border-bottom: 1px solid var(--border);
}

/* The last row keeps room for a mood, so that the hand doesn't jump when someone speaks. */
.carrier, .target { display: grid; grid-template: var(--card-height) auto 1.4rem / 100%; gap: 0.2rem; place-items: center }
.carrier strong { max-width: 100%; overflow: hidden; text-overflow: ellipsis; white-space: nowrap }
.operator { color: var(--muted-foreground); font-size: 1.5rem; line-height: var(--card-height) }
.weight { color: var(--spotlight); font: 700 3.2rem/1 var(--font-heading) }
