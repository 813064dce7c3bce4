<svg xmlns="http://www.w3.org/2000/svg" viewBox="0 0 32 32">
  <path d="M9 31V20M22 31V9" stroke="#79a35f" stroke-width="3"/>
  <circle cx="9" cy="19" r="6" fill="#2f6b2a"/>
  <circle cx="22" cy="8" r="7" fill="#c2572b"/>
</svg>
