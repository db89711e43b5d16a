<svg xmlns="http://www.w3.org/2000/svg" viewBox="0 0 32 32">
  <rect width="32" height="32" rx="7" fill="#0e1229"/>
  <circle cx="13" cy="20" r="6" fill="none" stroke="#5cd6ff" stroke-width="2"/>
  <path d="M3 9c12-3 20 0 22 13" fill="none" stroke="#ffcd5c" stroke-width="2" stroke-linecap="round"/>
  <circle cx="25" cy="23" r="3.5" fill="#ffcd5c"/>
</svg>
