<svg xmlns="http://www.w3.org/2000/svg" viewBox="0 0 170 80" stroke="#26352b" stroke-width="2" stroke-linecap="round" stroke-linejoin="round" fill="none">
  <path d="M72 64H52"/>
  <path d="M18 64V46L4 38v24zM18 46h36v18H18z" fill="#f3c645"/>
  <path d="M44 46V30q0-12 18-12" stroke-width="5"/>
  <path d="M70 22h54v44H70z" fill="#2f6b45"/>
  <path d="M124 66V30h22l10 17q10 2 10 8v11z" fill="#f7f3e6"/>
  <path d="M130 35h13l7 12h-20z" fill="#d5eef0"/>
  <path d="M97 56V40m0 8l-8-7m8 3l8-8" stroke="#f7f3e6"/>
  <circle cx="36" cy="69" r="5" fill="#dfe2dc" stroke-width="5"/>
  <circle cx="90" cy="68" r="6" fill="#dfe2dc" stroke-width="6"/>
  <circle cx="146" cy="68" r="6" fill="#dfe2dc" stroke-width="6"/>
</svg>
