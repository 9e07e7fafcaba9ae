<svg xmlns="http://www.w3.org/2000/svg" viewBox="0 0 120 80" stroke="#26352b" stroke-width="2" stroke-linecap="round" stroke-linejoin="round" fill="none">
  <path d="M4 69h112v7H4z" fill="#c9c9c0"/>
  <path d="M32 69v7M60 69v7M88 69v7"/>
  <path d="M46 48l-9 19h-4M48 48l8 19h4" stroke-width="4"/>
  <path d="M38 50l3-22q6-6 12 0l3 22z" fill="#f3c645"/>
  <circle cx="48" cy="16" r="7" fill="#d9a27c"/>
  <path d="M49 32l12 10"/>
  <path d="M61 42q14 14 33 11" stroke-width="1"/>
  <path d="M78 68V56h14l2-7h6l6 5-8 3v11h-3l-1-5H82l-1 5zM78 56l-4-5" fill="#9a6b3c"/>
</svg>
