<svg xmlns="http://www.w3.org/2000/svg" viewBox="0 0 32 32" fill="none" stroke-width="5" stroke-linecap="round" stroke-linejoin="round">
  <rect width="32" height="32" rx="7" fill="#10151c"/>
  <path d="M 19 6 L 7 9 L 11 17" stroke="#ffab2e"/>
  <path d="M 13 26 L 25 23 L 21 15" stroke="#45b8ff"/>
</svg>
