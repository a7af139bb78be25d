<svg xmlns="http://www.w3.org/2000/svg" viewBox="0 0 32 32">
  <rect width="32" height="32" rx="7" fill="#0d2a45"/>
  <path d="M6 9h5v7H6z" fill="#fff"/>
  <path d="M3 16h26l-4 7H5z" fill="#e2603f"/>
  <path d="M3 25h26" stroke="#7cc4e4" stroke-width="2" stroke-linecap="round"/>
</svg>
