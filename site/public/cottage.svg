<svg xmlns="http://www.w3.org/2000/svg" viewBox="-22 -25 44 44" stroke="#2b2530" stroke-width="2" stroke-linejoin="round">
  <path d="M-12 -5L14 -6L11 14L-15 16Z" fill="#fff1b8"/>
  <path d="M-19 -2L5 -22L20 -6Z" fill="#dc2f2b"/>
  <path d="M-6 15L-4 4L2 3L1 14Z" fill="#2b2530"/>
</svg>
