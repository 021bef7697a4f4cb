<svg xmlns="http://www.w3.org/2000/svg" viewBox="0 0 32 32">
  <rect width="32" height="32" rx="7" fill="#e0d0a8"/>
  <g fill="#b5341c">
    <circle cx="11" cy="9" r="3"/>
    <rect x="4" y="15" width="24" height="4.5" rx="2"/>
    <rect x="4" y="22" width="24" height="4.5" rx="2"/>
  </g>
  <circle cx="21" cy="9" r="3" fill="#0f7f92"/>
</svg>
