<svg xmlns="http://www.w3.org/2000/svg" viewBox="0 0 32 32">
  <circle cx="8" cy="23" r="7" fill="#d9502e"/>
  <path d="M16 1l8 14H8z" fill="#e3a72f"/>
  <rect x="17" y="16.5" width="13" height="13" fill="#2f6f8f"/>
</svg>
