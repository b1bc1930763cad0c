<svg xmlns="http://www.w3.org/2000/svg" viewBox="0 0 32 32">
  <ellipse cx="16" cy="19" rx="14" ry="12" fill="#86b566"/>
  <path d="M1 17Q3 5 16 5t15 12l-6-3-4 2-5-3-5 3-4-2z" fill="#23483c"/>
  <ellipse cx="16" cy="6" rx="9" ry="4" fill="#5cb8e0" stroke="#f6eed8" stroke-width="2"/>
  <path d="M8 24q8-6 16 0-8 6-16 0" fill="#f0bd4c"/>
  <path d="M10 18v1M22 18v1" stroke="#20262e" stroke-width="3" stroke-linecap="round"/>
</svg>
