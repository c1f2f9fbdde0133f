<svg xmlns="http://www.w3.org/2000/svg" viewBox="0 0 32 32">
  <rect width="32" height="32" rx="6" fill="#f3ead6"/>
  <rect x="13" width="6" height="32" fill="#d9a521"/>
  <rect x="3" y="7" width="16" height="7" rx="2" fill="#27498c"/>
  <rect x="13" y="18" width="16" height="7" rx="2" fill="#a5311f"/>
</svg>
