<svg xmlns="http://www.w3.org/2000/svg" viewBox="0 0 120 80" stroke="#26352b" stroke-width="2" stroke-linecap="round" stroke-linejoin="round" fill="none">
  <path d="M22 68V42M42 68V28M62 68V40M82 68V26M100 68V46M42 56l-8-8M42 50l8-7M82 56l8-8M82 48l-7-7" stroke="#3f7a3c"/>
  <path d="M15 30l4 4 3-5 3 5 4-4q2 15-7 15t-7-15zM55 30l4 4 3-5 3 5 4-4q2 15-7 15t-7-15z" fill="#de5a45"/>
  <circle cx="42" cy="22" r="9" fill="#f3c645"/>
  <circle cx="82" cy="20" r="9" fill="#b58ad0"/>
  <circle cx="100" cy="42" r="7" fill="#f2a3b3"/>
  <path d="M42 22h0M82 20h0M100 42h0" stroke-width="4"/>
  <path d="M6 76q4-12 20-12h68q16 0 20 12z" fill="#7a5234"/>
</svg>
