.scene {
  --height: clamp(170px, min(31vh, 45vw, var(--room, 100vh)), 330px);
  container-type: inline-size;
  height: var(--height);
  overflow: hidden;
  border: 1px solid var(--border);
  border-radius: 16px;
  background: linear-gradient(100deg, #170d2b 20%, #3b1150 70%, #6b1a5c);
}

/* A picture that fits is centered. A wider one pans to keep the surfer in view. */
svg {
  --spare: calc(100cqw - 100%);
  width: calc(var(--height) * var(--ratio));
  max-width: none;
  height: 100%;
  overflow: visible;
  translate: clamp(min(var(--spare), var(--spare) / 2), 50cqw - var(--focus), max(0px, var(--spare) / 2));
  text-anchor: middle;
}

.sign path { stroke: #6d5a8c; stroke-width: 2 }
.sign rect { fill: #241540; stroke: #6d5a8c; stroke-width: 2 }
.sign text { fill: #e9defa; font: 700 26px var(--font-heading) }
.sign.done { opacity: 0.35 }
.sign.now rect { fill: var(--spotlight); stroke: none; filter: drop-shadow(0 0 10px var(--spotlight)) }
.sign.now text { fill: var(--ink) }

.next-place ellipse { fill: none; stroke: #6d5a8c; stroke-width: 2; stroke-dasharray: 5 5 }
.next-place text { fill: #9483b3; font-size: 15px }

.pose { translate: 0 126px }
.pose.won { translate: 0 128px; rotate: -90deg; scale: 0.68 }
.pose.lost { translate: 0 280px; rotate: 2deg }

@media (prefers-reduced-motion: no-preference) {
  svg, .mover, .pose { transition: 0.9s ease-in-out; transition-property: translate, rotate, scale }
  .pose.won { animation: land-on-stage 1.1s ease-out }
  .pose.lost { animation: hit-the-floor 0.5s ease-in }
  .dropped { animation: drop 1.3s ease-in-out }
}

@keyframes drop {
  25%, 55% { translate: 0 150px; rotate: 5deg }
}

@keyframes land-on-stage {
  from { translate: -240px 126px; rotate: 0deg; scale: 1 }
  55% { translate: -90px 70px }
}

@keyframes hit-the-floor {
  from { translate: 0 126px }
}
