<svg xmlns="http://www.w3.org/2000/svg" viewBox="0 0 32 32">
  <rect width="32" height="32" rx="7" fill="#2457c5"/>
  <g fill="#fff"><ellipse cx="10.5" cy="16" rx="5" ry="9"/><ellipse cx="21.5" cy="16" rx="5" ry="9"/></g>
  <g fill="#26211b"><ellipse cx="12" cy="18" rx="2.4" ry="4"/><ellipse cx="23" cy="18" rx="2.4" ry="4"/></g>
</svg>
