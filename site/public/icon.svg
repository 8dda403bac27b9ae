<svg xmlns="http://www.w3.org/2000/svg" viewBox="0 0 32 32">
  <rect width="32" height="32" rx="7" fill="#383178"/>
  <rect x="8" y="2" width="22" height="22" rx="5" fill="#35b3a6"/>
  <rect x="15" y="4" width="13" height="13" rx="3.5" fill="#ffcf5c"/>
</svg>
