<svg xmlns="http://www.w3.org/2000/svg" viewBox="0 0 40 40" fill="none" stroke-width="4" stroke-linejoin="round">
  <rect width="40" height="40" rx="8" fill="#1b2340"/>
  <path d="M20 34 4 18v-7l5-5h5l6 6" stroke="#ee5550"/>
  <path d="m20 34 16-16v-7l-5-5h-5l-6 6" stroke="#f4b400"/>
  <g fill="#fff" stroke="#1b2340" stroke-width="1.5"><circle cx="20" cy="12" r="4.5"/><circle cx="20" cy="33" r="4.5"/></g>
</svg>
