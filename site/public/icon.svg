<svg xmlns="http://www.w3.org/2000/svg" viewBox="0 0 32 32">
  <rect y="5" width="32" height="22" rx="3" fill="#2a2226"/>
  <path d="M3 8h26v5H3z" fill="#f7eedb"/>
  <path d="M3 13h26v9H3z" fill="#f2843c"/>
  <rect x="7" y="13" width="18" height="7" rx="3.5" fill="#2a2226"/>
  <circle cx="10.5" cy="16.5" r="2" fill="#f7eedb"/>
  <circle cx="21.5" cy="16.5" r="2" fill="#f7eedb"/>
</svg>
