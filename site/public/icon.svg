<svg xmlns="http://www.w3.org/2000/svg" viewBox="0 0 32 32">
  <rect x="3" y="3" width="26" height="26" rx="5" fill="#d9323a" transform="rotate(-8 16 16)"/>
  <path d="M16 9v8m0 6v0" stroke="white" stroke-width="4" stroke-linecap="round"/>
</svg>
