<svg xmlns="http://www.w3.org/2000/svg" viewBox="0 0 32 32">
  <rect width="32" height="32" rx="7" fill="#262050"/>
  <path d="M13 7h6l9 17H4z" fill="#34eb82" opacity="0.35"/>
  <rect x="11" y="4" width="10" height="4" rx="2" fill="#34eb82"/>
  <rect x="4" y="22" width="12" height="5" fill="#34eb82"/>
  <rect x="16" y="22" width="12" height="5" stroke="#ff4258" stroke-dasharray="2"/>
</svg>
