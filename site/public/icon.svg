<svg xmlns="http://www.w3.org/2000/svg" viewBox="0 0 32 32">
  <circle cx="16" cy="16" r="15" fill="#123a36"/>
  <path d="M16 4v24M16 16h12" transform="rotate(-30 16 16)" stroke="#e2b857" stroke-width="4" stroke-linecap="round"/>
</svg>
