<svg xmlns="http://www.w3.org/2000/svg" viewBox="0 0 32 32">
  <circle cx="16" cy="16" r="14.5" fill="#17154a" stroke="#ffd879" stroke-width="3"/>
  <path d="M8 17h16M16 17v7" stroke="#eba57c" stroke-width="6" stroke-linecap="round"/>
  <circle cx="16" cy="15" r="8" fill="#9a5230"/>
</svg>
