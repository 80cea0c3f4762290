<svg xmlns="http://www.w3.org/2000/svg" viewBox="0 0 32 32">
  <rect y="2" width="32" height="28" rx="7" fill="#f3e3c6"/>
  <rect x="3" y="5" width="26" height="21" rx="5" fill="#16262e"/>
  <path d="M11 11v3M21 11v3M10 19q6 5 12 0" fill="none" stroke="#a5f5d3" stroke-width="2.5" stroke-linecap="round"/>
</svg>
