<svg xmlns="http://www.w3.org/2000/svg" viewBox="0 0 800 400">
  <linearGradient id="folds" x2=".035" spreadMethod="reflect"><stop stop-color="#3c0a18"/><stop offset="1" stop-color="#7c1a2e"/></linearGradient>
  <linearGradient id="light" x2="0" y2="1"><stop stop-color="#ffe6b8" stop-opacity=".6"/><stop offset="1" stop-color="#ffe6b8" stop-opacity=".1"/></linearGradient>
  <path d="M0 0h800v310H0z" fill="url(#folds)"/>
  <path d="M0 310h800v90H0z" fill="#170a0c"/>
  <path d="M665 0h30l85 340H580z" fill="url(#light)"/>
  <ellipse cx="680" cy="340" rx="100" ry="18" fill="#d9b984"/>
</svg>
