// A backdrop for the captions: seven oaks and an oast house, at dusk.

// Where each oak stands, and its scale.
const oaks = [
  (70, 138, 0.9), (132, 128, 1.15), (200, 124, 0.85), (258, 124, 1.25), (330, 130, 0.95),
  (388, 137, 0.75), (438, 144, 0.6),
]

pub view Scenery() {
  <svg
    viewBox="0 0 900 240"
    width="100%"
    height="100%"
    preserveAspectRatio="xMidYMid slice"
    aria-hidden="true"
  >
    <linearGradient id="dusk" x2="0" y2="1">
      <stop offset="0" stop-color="#1b2559"/>
      <stop offset="0.38" stop-color="#7a4b86"/>
      <stop offset="0.65" stop-color="#f59a6b"/>
    </linearGradient>
    <rect width="900" height="240" fill="url(#dusk)"/>
    <circle cx="585" cy="128" r="58" fill="#ffd9a0" opacity="0.14"/>
    <circle cx="585" cy="128" r="34" fill="#ffd9a0"/>
    <path d="M0 150 Q200 118 450 142 T900 112 V240 H0Z" fill="#6a4478"/>
    <g fill="#2d2750">
      <path d="M0 148 Q210 98 450 146 T900 146 V240 H0Z"/>
      <path d="M722 172 V124 L738 84 V72 L747 76 L744 84 L760 124 V132 H806 L820 146 V172Z"/>
      for i, (x, y, scale) in oaks key i { <Oak x={x} y={y} scale={scale}/> }
    </g>
    <path d="M737 136 h8 v10 h-8Z M774 146 h8 v9 h-8Z M794 146 h8 v9 h-8Z" fill="#ffd9a0"/>
    <path d="M0 186 Q260 204 520 182 T900 192 V240 H0Z" fill="#191936"/>
  </svg>
}

view Oak(x: Int, y: Int, scale: F64) {
  <g transform="translate({x} {y}) scale({scale})">
    <path d="M-6 6 Q-2 -6 -3 -20 H3 Q2 -6 6 6Z"/>
    <circle cx="-14" cy="-24" r="12"/>
    <circle cx="14" cy="-25" r="13"/>
    <circle cx="-5" cy="-36" r="14"/>
    <circle cx="7" cy="-34" r="15"/>
  </g>
}
