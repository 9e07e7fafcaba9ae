<svg xmlns="http://www.w3.org/2000/svg" viewBox="0 0 120 80" stroke="#26352b" stroke-width="2" stroke-linecap="round" stroke-linejoin="round" fill="none">
  <path d="M14 76V36L60 8l46 28v40z" fill="#d5eef0"/>
  <path d="M18 66q0-20 8-12q4-14 9-2q8-4 8 14M77 66q0-16 8-12q5-12 9 0q8-4 8 12" fill="#6ba554" stroke="none"/>
  <path d="M25 58h0M35 59h0M87 58h0M96 61h0" stroke="#d8492f" stroke-width="4"/>
  <path d="M14 66h33v10H14zM73 66h33v10H73z" fill="#c47a55"/>
  <path d="M14 36h92M47 76V16M73 76V16M30 66V27M90 66V27M60 8v28M68 55v4"/>
  <path d="M53 52l8-9M54 59l5-5" stroke="#fff"/>
</svg>
