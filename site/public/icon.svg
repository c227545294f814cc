<svg xmlns="http://www.w3.org/2000/svg" viewBox="0 0 32 32">
  <rect width="32" height="32" rx="6" fill="#0a0e1a"/>
  <rect x="11" y="4" width="10" height="18" fill="#ffc93c"/>
  <path d="M14 8v4M18 8v4" stroke="#0a0e1a" stroke-width="2"/>
  <rect x="5" y="22" width="22" height="6" fill="#f6f3ea"/>
</svg>
