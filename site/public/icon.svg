<svg xmlns="http://www.w3.org/2000/svg" viewBox="0 0 32 32">
  <rect width="32" height="32" rx="7" fill="#14163a"/>
  <path d="M16 4 26.5 10v12L16 28 5.5 22V10Z" fill="none" stroke="#a9b1ee" stroke-width="1.5"/>
  <path d="M16 4 26.5 22h-21Z" fill="#ffbe3d"/>
</svg>
