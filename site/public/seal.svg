<svg xmlns="http://www.w3.org/2000/svg" viewBox="0 0 32 32">
  <rect y="9" width="32" height="14" rx="4" fill="#e2b183"/>
  <rect x="15" y="4" width="12" height="24" fill="#2f4fb5"/>
  <path d="M15 4h12M15 28h12" stroke="#f0be55" stroke-width="4" stroke-linecap="round"/>
</svg>
