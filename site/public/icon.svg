<svg xmlns="http://www.w3.org/2000/svg" viewBox="-16 -22 36 36">
  <path d="M-4-2l-6-11M0-3v-14M4-2l6-11M5 3l9-3" stroke="#f0609b" stroke-width="5.5" stroke-linecap="round"/>
  <circle cy="2" r="9.5" fill="#f0609b"/>
</svg>
