<svg xmlns="http://www.w3.org/2000/svg" viewBox="0 0 32 32">
  <rect width="32" height="32" rx="7" fill="#15292a"/>
  <path d="M4 24C14 24 23 17 22 10C21 4 11 4 11 12C11 19 17 25 28 25" fill="none" stroke="#e2b455" stroke-width="2.6" stroke-linecap="round"/>
  <circle cx="16.4" cy="11.6" r="1.8" fill="#f7efdc"/>
</svg>
