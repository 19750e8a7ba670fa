<svg xmlns="http://www.w3.org/2000/svg" viewBox="0 0 32 32">
  <rect width="32" height="32" rx="7" fill="#0b0c14"/>
  <path d="M11 19h15a2.5 2.5 0 0 1 0 5H10a6.5 6.5 0 0 1 0-13h4" fill="none" stroke="#f0c55f" stroke-width="2"/>
  <path d="M12 10q7 0 10-5v12q-3-5-10-5z" fill="#f0c55f"/>
</svg>
