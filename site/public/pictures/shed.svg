<svg xmlns="http://www.w3.org/2000/svg" viewBox="0 0 120 80" stroke="#26352b" stroke-width="2" stroke-linecap="round" stroke-linejoin="round" fill="none">
  <path d="M20 76V34l40-20 40 20v42z" fill="#c9975c"/>
  <path d="M21 44h78M21 55h78M21 66h78M24 33h72" stroke="#a2733f" stroke-width="1.5"/>
  <path d="M10 35L60 8l50 27-3 6-47-25-47 25z" fill="#55615c"/>
  <path d="M30 76V42h22v34z" fill="#4f8071"/>
  <path d="M66 43h22v17H66z" fill="#d5eef0"/>
  <path d="M77 43v17M47 58v4"/>
</svg>
