<svg xmlns="http://www.w3.org/2000/svg" viewBox="0 0 800 400">
  <linearGradient id="space" x2="1" y2="1"><stop stop-color="#120c2e"/><stop offset="1" stop-color="#63248a"/></linearGradient>
  <linearGradient id="earth" x2="0" y2=".14"><stop stop-color="#4cb6f0"/><stop offset="1" stop-color="#13256e"/></linearGradient>
  <path d="M0 0h800v400H0z" fill="url(#space)"/>
  <path d="M60 50h0m110 70h0m70-85h0m100 110h0m60-90h0m90 130h0m40-150h0m230 20h0m10 190h0M100 210h0m190 30h0" stroke="#fff" stroke-width="3" stroke-linecap="round"/>
  <circle cx="470" cy="90" r="24" fill="#e9e2f5"/>
  <circle cx="462" cy="84" r="6" fill="#c6bbdd"/>
  <circle cx="620" cy="900" r="622" fill="#7fd6ff" opacity=".2"/>
  <circle cx="620" cy="900" r="610" fill="url(#earth)"/>
  <g transform="translate(685 165) rotate(-12)">
    <path d="M0-40v-30" stroke="#f6e7d0" stroke-width="3"/>
    <circle cy="-78" r="12" fill="none" stroke="#ff7eb6" stroke-width="7"/>
    <rect x="-58" y="-42" width="116" height="56" rx="22" fill="#f6e7d0"/>
    <path d="M-42-20h84" stroke="#ffab2e" stroke-width="18" stroke-dasharray="17 5"/>
    <ellipse cy="18" rx="48" ry="16" fill="#28174f"/>
    <ellipse cy="8" rx="88" ry="14" fill="#f0506e"/>
  </g>
</svg>
