<svg xmlns="http://www.w3.org/2000/svg" viewBox="0 0 32 32">
  <rect width="32" height="32" rx="7" fill="#1b1836"/>
  <path d="M3 3Q13 6 14 15H18Q19 6 29 3Q30 14 23 19L24 23L16 29L8 23L9 19Q2 14 3 3Z" fill="#f3cf9a"/>
  <path d="M13 21h0M19 21h0M16 25h0" stroke="#2a1a24" stroke-width="2.6" stroke-linecap="round"/>
</svg>
