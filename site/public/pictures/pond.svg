<svg xmlns="http://www.w3.org/2000/svg" viewBox="0 0 120 80" stroke="#26352b" stroke-width="2" stroke-linecap="round" stroke-linejoin="round" fill="none">
  <path d="M96 62V28M104 64l3-28M90 62l-6-22" stroke="#3f7a3c"/>
  <path d="M96 20v10M108 30l-1 8" stroke="#7a5234" stroke-width="5"/>
  <ellipse cx="60" cy="66" rx="54" ry="11" fill="#7cbfd6"/>
  <path d="M28 52q8 4 20 1a8 8 0 1 1 11 0q6 14-14 14q-15 0-17-15z" fill="#fff"/>
  <path d="M62 44l7 3-7 3z" fill="#ee9a2b" stroke-width="1.5"/>
  <path d="M56 45h0" stroke-width="2.5"/>
  <path d="M72 69h16M16 66h8" stroke="#fff"/>
</svg>
