<svg xmlns="http://www.w3.org/2000/svg" viewBox="0 0 32 32">
  <rect width="32" height="32" rx="6" fill="#ff6a1a"/>
  <path d="M3 3h10v26H3zM16 3h13v8H16zM16 14h13v15H16z" fill="#2b2626"/>
  <path d="M22.5 16l4 5.5-4 5.5-4-5.5z" fill="#4fe3ff"/>
</svg>
