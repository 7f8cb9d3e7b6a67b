<svg xmlns="http://www.w3.org/2000/svg" viewBox="0 0 32 32">
  <rect x="14" width="4" height="32" rx="2" fill="#8a5a2b"/>
  <rect x="10" y="2" width="12" height="5" rx="2" fill="#62b8ec"/>
  <rect x="7" y="8.5" width="18" height="5" rx="2" fill="#f2cf45"/>
  <rect x="4" y="15" width="24" height="5" rx="2" fill="#f7a140"/>
  <rect x="1" y="21.5" width="30" height="5" rx="2" fill="#f2705f"/>
</svg>
