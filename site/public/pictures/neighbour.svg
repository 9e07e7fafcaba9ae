<svg xmlns="http://www.w3.org/2000/svg" viewBox="0 0 120 80" stroke="#26352b" stroke-width="2" stroke-linecap="round" stroke-linejoin="round" fill="none">
  <path d="M82 20V4h10v22" fill="#c47a55"/>
  <path d="M36 76V30h68v46z" fill="#f1dfbd"/>
  <path d="M29 32L70 6l41 26z" fill="#b5563d"/>
  <path d="M80 76V47h16v29z" fill="#43699b"/>
  <path d="M48 39h20v15H48z" fill="#d5eef0"/>
  <path d="M58 39v15"/>
  <path d="M6 76q-4-22 10-20q8-10 18-2q12-4 16 6q14 0 12 16z" fill="#5c9a4d"/>
</svg>
