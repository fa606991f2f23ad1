/* The record ends with its figures or its note, which would otherwise run into the past gigs. */
.stats:not(:has(+ .muted)), .muted { margin-bottom: 1.75rem }
