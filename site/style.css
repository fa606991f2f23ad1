@import "stet/look";

@palette { color: #e0338a }

:root {
  /* The screen is always dark. The light colors are for a printout. */
  --background: light-dark(#fff, #110a1d);
  --card: light-dark(#fff, #1b122c);
  --popover: light-dark(#fff, #221737);
  --secondary: light-dark(#f1edf7, #2f2347);
  --muted: light-dark(#f6f3fa, #261a3c);
  --accent: light-dark(#f1edf7, #352850);
  --border: light-dark(#e2dcec, #352850);
  --muted-foreground: light-dark(#5c5072, #b5a8cc);
  --radius: 10px;
  --font-size: 0.95rem;
  --font-heading: "Avenir Next Condensed", "Roboto Condensed", "Arial Narrow", "Liberation Sans Narrow", sans-serif;
  --ink: #1a0f2b;
  --spotlight: #ffd84d;
  --neon: #ff4fa3;
  --card-back: #c2226f;
  --card-height: clamp(3.5rem, min(14vw, 8.5vh), 4.75rem);
  --held: #5ef2a8;
  --dropped: #ff7b7b;
  --water: #5ed7f2;
}

.fresh { --mood: #5ef2a8 }
.tired { --mood: #ffab66 }

h1, h2, .brand { font-weight: 700; text-transform: uppercase; letter-spacing: 0.02em }
h1 { font-size: clamp(1.6rem, 4vw, 2.3rem); font-style: italic; overflow-wrap: anywhere }
.brand { font-family: var(--font-heading); line-height: 1.05 }

.sign-in button { width: 100% }
.signed-out { visibility: hidden }
.sign-in-again { width: 26rem; border: 0; background: none; box-shadow: none }
.sign-in-again[open] { display: grid; gap: 1rem }
.sign-in-again > .row { order: -1 }
.sign-in-again::backdrop { background: var(--background) }

/* Two columns under the picture, or one on a phone. */
.panels { display: grid; grid-template-columns: minmax(0, 1fr); gap: 1rem; align-items: start }
@media (width > 52rem) { .panels { grid-template-columns: minmax(0, 3fr) minmax(0, 2fr) } }

/* The top bar scrolls away during a game, so that its buttons never lie over a card. */
.shell:has(.ride) > header { position: static }
@media (width <= 52rem) { main:has(.ride) { padding-top: 0.5rem } }

.rules { outline: none; scroll-margin-top: 2rem }
.lineup li { align-items: center }
.lineup strong { margin-inline: 0.3rem; overflow-wrap: anywhere }
.invitation { max-width: 28rem; margin: 12vh auto 0 }

.held { color: var(--held) }
.fell { color: var(--dropped) }
.watery { color: var(--water) }
.badge.mood { background: var(--mood); color: var(--ink); font-weight: 700 }

.playing-card {
  display: grid;
  flex: none;
  place-items: center;
  width: calc(var(--card-height) * 0.7);
  height: var(--card-height);
  border: 3px solid #fffaf0;
  border-radius: 8px;
  background: linear-gradient(to top, var(--spotlight) var(--fill), #fffaf0 0);
  color: var(--ink);
  font: 700 calc(var(--card-height) * 0.48)/1 var(--font-heading);
}

.playing-card.back { background: repeating-linear-gradient(45deg, var(--card-back) 0 6px, #8d1650 0 12px) }
.playing-card.missing { border: 2px dashed #6d5a8c; background: none }
.small-cards { --card-height: 2.1rem; display: flex; flex-wrap: wrap; gap: 0.2rem }
.small-cards .playing-card { border-width: 2px; border-radius: 4px }
