<svg xmlns="http://www.w3.org/2000/svg" viewBox="0 0 32 32">
  <rect width="32" height="32" rx="6" fill="#24433a"/>
  <path d="M5 9h22v15H5z" fill="#fffaee"/>
  <path d="m5 9 11 9 11-9" fill="none" stroke="#24509c" stroke-width="2"/>
</svg>
