<svg xmlns="http://www.w3.org/2000/svg" viewBox="-12 -6 104 104">
  <rect x="-12" y="-6" width="104" height="104" rx="22" fill="#155e8a"/>
  <path d="M68 2 C62 28 62 50 68 71 L12 71 C28 50 46 26 68 2 Z" fill="#fffdf6"/>
  <path d="M2 74 Q14 80 40 80 H75 L71 90 H20 Q8 86 2 74 Z" fill="#fbb03b"/>
</svg>
