hgroup { outline: none }
header button { max-width: 100%; white-space: normal }
.closed-encore { overflow-wrap: anywhere }
.waste { color: var(--spotlight) }

ol { margin: 0; padding: 0; list-style: none }

.review {
  --card-height: 3rem;
  display: grid;
  grid-template-columns: repeat(auto-fit, minmax(clamp(40%, 20rem, 100%), 1fr));
  gap: 0.5rem 1.5rem;
  align-items: center;
  margin: 0;
  padding-block: 0.7rem 0.95rem;
  border-top: 1px solid var(--border);
}

.efforts { display: grid; grid-template-columns: repeat(3, minmax(0, 1fr)); gap: 0.4rem }
.efforts > div { display: grid; grid-template-columns: auto minmax(0, 1fr); gap: 0.5rem; align-items: center }
.name { display: block; overflow: hidden; text-overflow: ellipsis; white-space: nowrap }

.drinks { display: flex; flex-wrap: wrap; gap: 0.2rem 1rem }
.drinks p { display: flex; align-items: center; gap: 0.4rem; margin: 0; overflow-wrap: anywhere }

.best { grid-column: -2; margin: 0 }

.result { display: flex; flex-wrap: wrap; justify-content: space-between; gap: 0 0.35rem }
.bar { position: relative; display: flex; width: 100%; height: 0.8rem; background: var(--muted) }
.needed { background: #2fae74 }
.striped { background: repeating-linear-gradient(-45deg, currentColor 0 5px, transparent 0 8px) }
.mark { position: absolute; inset-block: -3px; width: 3px; margin-left: -2px; background: #fff }

@media (forced-colors: active) {
  .bar { forced-color-adjust: none; background: none }
  .bar, .mark { outline: 1px solid CanvasText }
  .bar .striped { color: CanvasText }
}

/* The lifts are turned over one after another. */
@media (prefers-reduced-motion: no-preference) {
  .review :global(.playing-card) { animation: turn-over 0.4s calc(var(--order) * 0.25s) backwards }
}

@keyframes turn-over {
  from { rotate: y 90deg }
}
