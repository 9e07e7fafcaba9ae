<svg xmlns="http://www.w3.org/2000/svg" viewBox="0 0 32 32">
  <circle cx="16" cy="16" r="15" fill="#2f6b45"/>
  <path d="M16 16L5.4 5.4a15 15 0 0 1 21.2 0z" fill="#f08a24"/>
  <circle cx="16" cy="16" r="4.5" fill="#fbf2c6"/>
</svg>
