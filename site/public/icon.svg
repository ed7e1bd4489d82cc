<svg xmlns="http://www.w3.org/2000/svg" viewBox="0 0 32 32">
  <rect width="32" height="32" rx="7" fill="#c5352b"/>
  <path d="M8 24 L18 14" stroke="#fff" stroke-width="3" stroke-linecap="round"/>
  <path d="M15.5 8.5 L23.5 16.5" stroke="#fff" stroke-width="7"/>
</svg>
