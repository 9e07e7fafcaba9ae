<svg xmlns="http://www.w3.org/2000/svg" viewBox="0 0 120 80" stroke="#26352b" stroke-width="2" stroke-linecap="round" stroke-linejoin="round" fill="none">
  <path d="M12 32h96v40H12z" fill="#d3a56b"/>
  <path d="M13 40h94M13 48h94M13 56h94M13 64h94" stroke="#a2733f" stroke-width="1.5"/>
  <path d="M6 76V26l4-4 4 4v50zM56 76V26l4-4 4 4v50zM106 76V26l4-4 4 4v50z" fill="#9a6b3c"/>
</svg>
