.limb, .features, .shades { fill: none; stroke-linecap: round; stroke-linejoin: round }
.limb { stroke: currentColor; stroke-width: 11 }
.legs { stroke: #4b3a73; stroke-width: 15 }
.features { stroke: var(--ink); stroke-width: 3 }
.cap { fill: var(--ink); stroke: #b9a9d6; stroke-width: 1.5 }
.face-down { fill: var(--card-back); stroke: #fff; stroke-width: 3 }

.said rect { fill: var(--mood) }
.said text { fill: var(--ink); font-size: 17px; font-weight: 700 }
.name { fill: #fff; font-size: 17px; font-weight: 600 }
.name.you { fill: var(--spotlight) }

.pixie { color: var(--neon); --skin: #ffd3b0; --hair: #5ef2d6 }
.dex { color: #ffd84d; --skin: #b9784e; --hair: #b388ff }
.big_lou { color: #ff7a45; --skin: #e8ac82; --hair: #e9e4f2 }
.skin { stroke: var(--skin) }
.head { fill: var(--skin) }
.hair { fill: var(--hair) }
.jeans { stroke: #5b7cf0; stroke-width: 19 }
.shoes { stroke: #fff; stroke-width: 13 }
.shades { stroke: var(--ink); stroke-width: 10 }

@media (prefers-reduced-motion: no-preference) {
  .afloat { animation: sway 1.1s ease-in-out infinite alternate }
}

@keyframes sway {
  from { rotate: -1.5deg }
  to { rotate: 1.5deg; translate: 0 2px }
}
