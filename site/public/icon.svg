<svg xmlns="http://www.w3.org/2000/svg" viewBox="-16 -16 32 32">
  <rect x="-16" y="-16" width="32" height="32" rx="6" fill="#f0d9a6"/>
  <circle r="9" fill="none" stroke="#17493f" stroke-width="6"/>
  <path d="M0 -12.5V-5.5" stroke="#e8962e" stroke-width="5" transform="rotate(35)"/>
</svg>
