<svg xmlns="http://www.w3.org/2000/svg" viewBox="-32 -32 64 64">
  <rect x="-32" y="-32" width="64" height="64" rx="12" fill="#1c1a2b"/>
  <g fill="none" stroke-width="7" transform="rotate(45)">
    <rect x="-26" y="-9" width="52" height="18" rx="9" stroke="#e64535"/>
    <rect x="-9" y="-26" width="18" height="52" rx="9" stroke="#fbbb10"/>
    <path d="M-15,-9h12M3,9h12" stroke="#e64535"/>
  </g>
</svg>
