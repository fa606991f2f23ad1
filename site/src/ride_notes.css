ol, ul { margin: 0; padding: 0; list-style: none }
li { margin: 0 }

.weights { display: flex; flex-wrap: wrap; gap: 0.3rem }

.weights li {
  display: grid;
  place-items: center;
  width: 2.25rem;
  height: 2.25rem;
  border-radius: 50%;
  background: var(--muted);
  font: 1.2rem var(--font-heading);
}

.weights .yours { border: 3px solid var(--neon) }
.weights .done { opacity: 0.35 }
.weights [aria-current] { background: var(--spotlight); color: var(--ink) }

/* The current weight stays a filled disc, with a gap between it and any ring. */
@media (forced-colors: active) {
  .weights [aria-current] {
    forced-color-adjust: none;
    border-color: CanvasText;
    background: CanvasText;
    box-shadow: inset 0 0 0 2px Canvas;
    color: Canvas;
  }
}

.notes { margin-top: -0.6rem }
.notes li { display: flex; align-items: center; gap: 0.5rem; min-height: 1.8rem }
.notes .end { margin-inline-start: auto }
.notes li > * { flex: none }
.crew li > strong { flex: 0 1 auto; overflow: hidden; text-overflow: ellipsis; white-space: nowrap }
.history li > .watery { flex: 1; min-width: 0; overflow-wrap: anywhere }
