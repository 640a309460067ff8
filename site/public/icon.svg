<svg xmlns="http://www.w3.org/2000/svg" viewBox="0 0 32 32">
  <path d="M3 2l10 4-9 8zM29 2L19 6l9 8z" fill="#e58f9c"/>
  <circle cx="16" cy="17" r="14" fill="#f9cfd0"/>
  <ellipse cx="16" cy="21" rx="7" ry="5" fill="#e58f9c"/>
  <path d="M10 13v1M22 13v1M13.5 20v2M18.5 20v2" stroke="#23305c" stroke-width="2.4" stroke-linecap="round"/>
</svg>
