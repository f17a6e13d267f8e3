<svg xmlns="http://www.w3.org/2000/svg" viewBox="-10 -10 20 20">
  <path d="M-9 7V-1L4-7L9-1V7z" fill="#f7c531" stroke="#c48f10" stroke-linejoin="round"/>
  <circle cx="-4" cy="3" r="2" fill="#c48f10"/>
  <circle cx="4" cy="1.5" r="1.5" fill="#c48f10"/>
</svg>
