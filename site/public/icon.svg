<svg xmlns="http://www.w3.org/2000/svg" viewBox="-16 -16 32 32" fill="none" stroke-width="7">
  <path d="M-7.7-9.2A12 12 0 0 1 7.7-9.2" stroke="#17786f"/>
  <path d="M9.2-7.7A12 12 0 0 1 9.2 7.7" stroke="#e9b44c"/>
  <path d="M7.7 9.2A12 12 0 0 1-7.7 9.2" stroke="#87603a"/>
  <path d="M-9.2 7.7A12 12 0 0 1-9.2-7.7" stroke="#3a6db3"/>
</svg>
