<svg xmlns="http://www.w3.org/2000/svg" viewBox="0 0 32 32">
  <path d="M3 11h13v19H3z" fill="#f2624f"/>
  <path d="M16 11h13v19H16z" fill="#4396f0"/>
  <path d="M16 30V11C4 11 10 -3 16 11C22 -3 28 11 16 11" fill="none" stroke="#e6bf66" stroke-width="3"/>
</svg>
