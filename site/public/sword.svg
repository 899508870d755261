<svg xmlns="http://www.w3.org/2000/svg" width="32" height="32" viewBox="0 0 32 32" stroke="#2b2722" stroke-width="1.6" stroke-linejoin="round" stroke-linecap="round">
  <path d="M2 2l7 1.5l14 14l-5.5 5.5l-14-14z" fill="#fff"/>
  <path d="M26 15L15 26M21 21l7 7" stroke-width="4"/>
</svg>
