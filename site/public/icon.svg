<svg xmlns="http://www.w3.org/2000/svg" viewBox="0 0 32 32">
  <rect width="32" height="32" rx="5" fill="#c8452f"/>
  <path d="M6 9h20v14H6zl10 8 10-8" fill="none" stroke="#fff" stroke-width="2" stroke-linejoin="round"/>
</svg>
