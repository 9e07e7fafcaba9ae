<svg xmlns="http://www.w3.org/2000/svg" viewBox="0 0 120 80" stroke="#26352b" stroke-width="2" stroke-linecap="round" stroke-linejoin="round" fill="none">
  <path d="M4 76q56-20 112 0z" fill="#8fbf62"/>
  <path d="M20 70l-4-10m7 9V56m3 13l5-9M88 68l-4-10m7 10V55m3 14l5-9M52 66V50M68 66V56" stroke="#3f7a3c"/>
  <circle cx="52" cy="44" r="7" fill="#fff" stroke-width="1.5"/>
  <circle cx="68" cy="52" r="5" fill="#fff" stroke-width="1.5"/>
  <path d="M52 44h0M68 52h0" stroke="#eab530" stroke-width="5"/>
</svg>
