<svg xmlns="http://www.w3.org/2000/svg" viewBox="0 0 120 80" stroke="#26352b" stroke-width="2" stroke-linecap="round" stroke-linejoin="round" fill="none">
  <path d="M2 76l8-14h100l8 14z" fill="#5b6466"/>
  <path d="M14 71h14M42 71h14M70 71h14M98 71h9" stroke="#fff"/>
  <path d="M18 58V20q0-4 4-4h66q10 0 13 18v24z" fill="#4f8fb8"/>
  <path d="M25 23h17v14H25zM48 23h17v14H48zM71 23h16q5 0 8 14H71z" fill="#d5eef0"/>
  <path d="M20 45h79" stroke="#fff"/>
  <circle cx="37" cy="59" r="5" fill="#dfe2dc" stroke-width="5"/>
  <circle cx="83" cy="59" r="5" fill="#dfe2dc" stroke-width="5"/>
</svg>
