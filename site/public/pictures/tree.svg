<svg xmlns="http://www.w3.org/2000/svg" viewBox="0 0 200 140" stroke="#26352b" stroke-width="2" stroke-linecap="round" stroke-linejoin="round" fill="none">
  <path d="M52 98q-30 2-28-22q-16-20 8-32q0-26 28-24q16-22 40-12q24-10 40 12q28-2 28 24q24 12 8 32q2 24-28 22q-20 10-48-2q-28 12-48 2z" fill="#6ba554"/>
  <path d="M26 78q22 10 40-2q34 14 68 0q18 12 40 2q0 20-26 18q-20 10-48-2q-28 12-48 2q-26 2-26-18z" fill="#4c8746" stroke="none"/>
  <path d="M82 138q10-6 10-42L60 68l34 18-3-28-13-18 20 15 6-26 1 53 34-26-30 40q0 36 10 42z" fill="#8a6240"/>
  <path d="M50 48q4-10 14-9M124 28q10 0 13 9M150 56q8 2 8 10" stroke="#9ccb78"/>
</svg>
