<svg xmlns="http://www.w3.org/2000/svg" width="32" height="32" viewBox="0 0 32 32" stroke="#2b2722" stroke-width="1.6" stroke-linejoin="round">
  <path d="M6 20L23 3l6 6l-17 17z" fill="#f5c64f"/>
  <path d="M6 20l-3 9l9-3z" fill="#2b2722"/>
</svg>
