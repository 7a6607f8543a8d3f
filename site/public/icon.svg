<svg xmlns="http://www.w3.org/2000/svg" viewBox="0 0 32 32">
  <rect width="32" height="32" rx="7" fill="#14607f"/>
  <path d="M16 14C13 9 7 11 3 7c0 7 5 10 10 12 0 4-1 8-3 13h12c-2-5-3-9-3-13 5-2 10-5 10-12-4 4-10 2-13 7z" fill="#e9f4f8"/>
</svg>
