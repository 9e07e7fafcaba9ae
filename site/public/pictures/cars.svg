<svg xmlns="http://www.w3.org/2000/svg" viewBox="0 0 120 80" stroke="#26352b" stroke-width="2" stroke-linecap="round" stroke-linejoin="round" fill="none">
  <path d="M6 67V54q0-6 10-7l12-2 14-16h42q8 0 20 18q10 2 10 10v10z" fill="#d8563f"/>
  <path d="M36 46l10-11h16v11zM68 46V35h14q5 0 11 11z" fill="#d5eef0"/>
  <path d="M7 53h7v5H7z" fill="#f3c645" stroke-width="1.5"/>
  <circle cx="31" cy="67" r="7" fill="#dfe2dc" stroke-width="6"/>
  <circle cx="92" cy="67" r="7" fill="#dfe2dc" stroke-width="6"/>
</svg>
