<svg xmlns="http://www.w3.org/2000/svg" viewBox="-16 -16 32 32">
  <path d="M 0 -14 L 12 -7 V 7 L 0 14 L -12 7 V -7 Z" fill="#fcc932" stroke="#5b3716" stroke-width="3" stroke-linejoin="round"/>
  <path d="M -7 -1 V -4 L -1 -7.5" fill="none" stroke="#fff" stroke-width="2" stroke-linecap="round"/>
</svg>
