<svg xmlns="http://www.w3.org/2000/svg" viewBox="0 0 40 70" stroke="#26352b" stroke-width="2" stroke-linecap="round" stroke-linejoin="round" fill="none">
  <path d="M16 46l-2 21M23 46l2 21h3" stroke-width="5"/>
  <path d="M12 28L8 43M27 28l7-6 1-11" stroke-width="3.5"/>
  <path d="M12 47V27q8-5 15 0v20z" fill="#f08a24"/>
  <path d="M14 39h11" stroke="#fff"/>
  <circle cx="20" cy="16" r="6" fill="#d9a27c"/>
  <path d="M13 14q0-9 7-9t7 9h3z" fill="#f3c645"/>
</svg>
