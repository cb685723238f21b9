<svg xmlns="http://www.w3.org/2000/svg" viewBox="0 0 32 32">
  <rect width="32" height="32" rx="7" fill="#0e1b2c"/>
  <circle cx="16" cy="16" r="4.5" fill="#3ddc97"/>
  <path d="M8.5 7v18M23.5 7v18" stroke="#f0a060" stroke-width="4" stroke-linecap="round"/>
</svg>
