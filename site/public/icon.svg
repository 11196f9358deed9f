<svg xmlns="http://www.w3.org/2000/svg" viewBox="0 0 32 32">
  <rect width="32" height="32" rx="7" fill="#6db3c9"/>
  <path d="M0 25 8 16l8 10 8-12 8 10v1a7 7 0 0 1-7 7H7a7 7 0 0 1-7-7z" fill="#3c7a55"/>
  <path d="M0 7l32 3" stroke="#3b2f27" stroke-width="1.5"/>
  <path d="M5 7.5l13 1.2q3 7 0 13-7 2-13-1 3-6 0-13z" fill="#fff"/>
  <path d="M22 9l4 .4v6l3 3-2.5 2.5-4.5-4z" fill="#d6303a"/>
</svg>
