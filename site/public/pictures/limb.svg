<svg xmlns="http://www.w3.org/2000/svg" viewBox="0 0 600 150" stroke="#26352b" stroke-width="2" stroke-linecap="round" stroke-linejoin="round" fill="none">
  <path d="M-5-5h590q8 20-18 22q-8 20-34 12q-20 16-44 2q-26 12-44-4q-30 12-50 2l-90 5H150q-10 24-44 13q-30 26-60 8q-26 14-51-2z" fill="#4c8746"/>
  <path d="M34 142q20-10 20-50V-5h42v50q50-24 130-20t170-7l90-8-88 15q-80 18-172 12T96 72q-2 58 22 70z" fill="#8a6240"/>
  <path d="M68 60v26M82 92v30M66 106q0 14-5 24M130 44q24-9 50-11" stroke="#6b4729"/>
  <path d="M-5-5h545q-4 20-30 14q-22 14-44 0q-24 12-46 0q-26 14-50 0q-26 18-52 3q-26 16-52 1q-28 16-54 0q-28 18-54 4q-14 20-42 10q-22 20-48 6q-20 12-36 0q-20 8-37-2z" fill="#6ba554"/>
</svg>
