<svg xmlns="http://www.w3.org/2000/svg" viewBox="0 0 32 32">
  <rect width="32" height="32" fill="#b2d3dc"/>
  <path d="M0 18h32v14H0z" fill="#e0b650"/>
  <path d="M15 18h2l10 14H5z" fill="#b3a796"/>
  <path d="M6 2q7 21 0 21T6 2M26 2q7 21 0 21t0-21" fill="#2f5a3c"/>
</svg>
