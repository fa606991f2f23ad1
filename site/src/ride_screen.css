header { flex-wrap: nowrap }
hgroup { min-width: 0; outline: none }
.news { max-width: none }

/* The picture gets what's left once the hand and its buttons are on the screen. */
.ride > :global(.scene) { --room: calc(100vh - 37.5rem); grid-column: 1 / -1 }

.supplies { display: grid; flex: none; gap: 0.25rem; justify-items: end }

.lives { display: flex; gap: 0.2rem; color: var(--neon) }
.lives :global(svg) { width: clamp(1.4rem, 4vw, 2rem); height: auto; fill: currentColor }
.lives .spent { color: #6d5a8c }
.lives .spent :global(svg) { fill: none }

.water { --bottle-height: clamp(1.6rem, 4vw, 2.1rem); display: grid; justify-items: end }
.water p { margin: 0; font-size: 0.85rem; font-weight: 700 }
.bottles, .thrown { display: flex; gap: 0.15rem }

@media (width > 52rem) { .water { grid-auto-flow: column; gap: 0.5rem; align-items: center } }

/* A bottle is thrown up from the crowd, once the surfer has hit the floor. */
@media (prefers-reduced-motion: no-preference) {
  .thrown { z-index: 1; animation: throw 1.1s calc(0.4s + var(--order) * 0.25s) ease-out backwards }
}

@keyframes throw {
  from { opacity: 0; translate: -45vw 12rem; rotate: -540deg; scale: 2.5 }
  10% { opacity: 1 }
  65% { translate: -12vw -1rem; scale: 2.2 }
}

.sum {
  display: grid;
  grid-template-columns: repeat(3, minmax(0, 1fr) auto) minmax(0, 1fr);
  padding-bottom: 0.5rem;
  border-bottom: 1px solid var(--border);
}

/* The last row keeps room for a mood, so that the hand doesn't jump when someone speaks. */
.carrier, .target { display: grid; grid-template: var(--card-height) auto 1.4rem / 100%; gap: 0.2rem; place-items: center }
.carrier strong { max-width: 100%; overflow: hidden; text-overflow: ellipsis; white-space: nowrap }
.carrier { position: relative }
.drank { position: absolute; top: calc(var(--card-height) - 1.9rem); left: calc(50% + var(--card-height) * 0.24); --bottle-height: 2rem }
.operator { color: var(--muted-foreground); font-size: 1.5rem; line-height: var(--card-height) }
.weight { color: var(--spotlight); font: 700 3.2rem/1 var(--font-heading) }

/* In one column the hand comes before the picture, and twelve cards have to fit 360 by 640. */
@media (width <= 52rem) {
  .news { font-size: 0.85rem; line-height: 1.3 }
  .own-panel { --gap: 0.6rem; --card-height: 3.5rem; order: -1; padding: 0.75rem }
  .sum { --card-height: 2.75rem; padding-bottom: 0.25rem }
  .weight { font-size: 2.75rem }
}
