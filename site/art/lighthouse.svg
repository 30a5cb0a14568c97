<svg xmlns="http://www.w3.org/2000/svg" viewBox="0 0 800 400">
  <linearGradient id="sky" x2="0" y2="1"><stop stop-color="#0a1a33"/><stop offset=".5" stop-color="#1f5468"/><stop offset=".72" stop-color="#d9906a"/></linearGradient>
  <linearGradient id="sea" x2="0" y2="1"><stop stop-color="#1b4658"/><stop offset="1" stop-color="#06121d"/></linearGradient>
  <linearGradient id="beam"><stop stop-color="#ffeab0" stop-opacity="0"/><stop offset="1" stop-color="#ffeab0" stop-opacity=".75"/></linearGradient>
  <radialGradient id="glow"><stop stop-color="#fff3c9"/><stop offset="1" stop-color="#ffeab0" stop-opacity="0"/></radialGradient>
  <path d="M0 0h800v400H0z" fill="url(#sky)"/>
  <path d="M0 280h800v120H0z" fill="url(#sea)"/>
  <path d="M60 281l50-15 45 6 40-12 80 21z" fill="#163544"/>
  <path d="M330 296h110m-50 14h130m-260 12h90m90 16h70" stroke="#d9906a" stroke-opacity=".3" stroke-width="2"/>
  <path d="M700 108L150 20v150z" fill="url(#beam)"/>
  <circle cx="700" cy="108" r="46" fill="url(#glow)"/>
  <path d="M687 126h26l11 134h-48z" fill="#dfe3e0"/>
  <path d="M685 152h30l2 26h-34zm-4.500 54h39l2 26h-43z" fill="#b3402f"/>
  <path d="M702 126h11l11 134h-19z" fill="#06121d" opacity=".35"/>
  <path d="M690 98h20v22h-20z" fill="#fff8dc"/>
  <path d="M684 99l16-17 16 17zm-3 20h38v8h-38zM500 400l50-60 40-12 26-44 44-28h66v-16l18-12 18 12v18l38 8v134z" fill="#07111a"/>
</svg>
