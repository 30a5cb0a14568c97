<svg xmlns="http://www.w3.org/2000/svg" viewBox="0 0 800 400">
  <linearGradient id="sky" x2="0" y2=".7"><stop stop-color="#4a1a2c"/><stop offset=".6" stop-color="#c9522d"/><stop offset="1" stop-color="#f5a94b"/></linearGradient>
  <path d="M0 0h800v400H0z" fill="url(#sky)"/>
  <circle cx="685" cy="175" r="88" fill="#ffdc8f"/>
  <path d="M0 250q140-70 320-5t480-10v165H0z" fill="#94391f"/>
  <path d="M0 320q250 0 440-55t360-30v165H0z" fill="#3d160f"/>
  <path id="elephant" d="M655 236v-32q-8 0-11-8-5 14 0 30l-6 2q-9-20-4-42 4-16 22-14 50-12 58 16 2 12-3 24v24h-11l-2-22q-14 4-29 0l-3 22z" fill="#3d160f"/>
  <use href="#elephant" transform="translate(410 117) scale(.5)"/>
  <path d="M0 350q200-40 420 5t380-25v70H0z" fill="#230c0a"/>
</svg>
