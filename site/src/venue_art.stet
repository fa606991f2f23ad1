// The scenery. The floor is at y = 296. The wall and the stage run on past the picture's edges, to
// fill a wide screen.

pub view BackWall() {
  <pattern id="bricks" width="40" height="36" patternUnits="userSpaceOnUse">
    <rect width="40" height="36" fill="#45233f"/>
    <path d="M0 1H40M0 19H40M10 1V19M30 19V37" stroke="#2a142c" stroke-width="2"/>
  </pattern>
  <rect x="-600" width="648" height="296" fill="url(#bricks)"/>
  <rect x="4" y="96" width="40" height="20" rx="3" fill="#0d3b2a"/>
  <text x="24" y="111" fill="#5ef2a8" font-size="12" font-weight="700">"EXIT"</text>
}

pub view Crowd(width: Int) {
  <g fill="#120922" opacity="0.55">
    for at in 1..(width / 44 + 1) {
      y = 200 + at * 7 % 4 * 8
      <circle cx={at * 44} cy={y} r="15"/>
      <rect x={at * 44 - 23} y={y + 16} width="46" height="100" rx="18"/>
      if at % 3 == 0 {
        <rect x={at * 44 + 16} y={y - 40} width="9" height="70" rx="5"/>
      }
    }
  </g>
  <rect x="-600" y="296" width={width + 1500} height="60" fill="#0e0719"/>
}

pub view Stage() {
  <path d="M60 -10L-420 296H-120Z" style.fill="var(--neon)" opacity="0.1"/>
  <path d="M170 -10L-760 296H-500Z" fill="#5ed7f2" opacity="0.06"/>
  <path d="M100 -20L5 222H150Z" fill="#ffd84d" opacity="0.2"/>
  <rect y="222" width="900" height="74" fill="#1b0f30"/>
  <rect x="-6" y="218" width="906" height="8" rx="3" style.fill="var(--neon)"/>
  <text x="104" y="270" fill="#ff9fcb" font-size="22" font-weight="700" letter-spacing="6">
    "STAGE"
  </text>

  // A microphone and a speaker.
  <path d="M14 218H38M26 218V130L38 116" fill="none" stroke="#d8cdee" stroke-width="3"/>
  <circle cx="40" cy="113" r="6" fill="#d8cdee"/>
  <rect x="142" y="118" width="58" height="100" rx="5" fill="#120922"/>
  <g fill="#241540" stroke="#6d5a8c" stroke-width="3">
    <circle cx="171" cy="143" r="12"/>
    <circle cx="171" cy="187" r="20"/>
  </g>
}
