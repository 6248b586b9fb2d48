<svg xmlns="http://www.w3.org/2000/svg" viewBox="-70 -68 176 176">
  <ellipse cx="49" cy="-33" rx="17" ry="32" transform="rotate(22 49 -33)" fill="#ffc233"/>
  <path fill="#b5cf4e" d="M-36 2C-34 22-20 30-20 42S-34 58-34 76-16 102 1 101 33 90 32 73 19 52 20 41 35 18 36-4Z"/>
  <ellipse rx="36" ry="11" fill="#2a0c14" stroke="#e0364a" stroke-width="12"/>
</svg>
