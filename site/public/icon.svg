<svg xmlns="http://www.w3.org/2000/svg" viewBox="0 0 32 32">
  <rect width="32" height="32" rx="7" fill="#3457d5"/>
  <rect x="7" y="7" width="18" height="7" rx="2" fill="none" stroke="#fff" stroke-width="2"/>
  <rect x="6" y="17" width="20" height="9" rx="3" fill="#fff"/>
</svg>
