<svg xmlns="http://www.w3.org/2000/svg" viewBox="0 0 32 32" fill="none" stroke-width="6" stroke-linecap="round">
  <path d="M16 3C4 12 5 18 6 29" stroke="#a893f0"/>
  <path d="M5 3c4 10 21 14 21 26" stroke="#f0ad2e"/>
  <path d="M27 3c1 14-11 14-11 26" stroke="#41bfb4"/>
</svg>
