<svg xmlns="http://www.w3.org/2000/svg" viewBox="0 0 32 32">
  <rect y="3" width="15" height="26" rx="4" fill="#22615f"/>
  <rect x="17" y="3" width="15" height="26" rx="4" fill="#693659"/>
  <path d="M5 9v7h5M27 23v-7h-5" fill="none" stroke="#ffbe3d" stroke-width="5" stroke-linecap="round" stroke-linejoin="round"/>
</svg>
