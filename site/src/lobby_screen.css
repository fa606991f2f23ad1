.gig-code { color: var(--spotlight); font: 700 2rem/1.1 var(--font-heading); letter-spacing: 0.14em }

.choices { display: grid; grid-template-columns: repeat(3, 1fr); gap: 0.5rem }
.choices button { display: grid; gap: 0; height: auto; padding: 0.6rem; border: 2px solid transparent }
.choices.water { grid-template-columns: repeat(2, 1fr) }
.choices small { color: var(--muted-foreground) }
.choices [aria-pressed=true] { border-color: var(--spotlight); opacity: 1 }
