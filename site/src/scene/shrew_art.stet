// A mountain tree shrew, which stands on the origin and faces right. Each wears its own color.
pub view ShrewArt(color: Literal) {
  <g class="figure">
    <path class="leg hind far" d="M-12 -14L-9 -2h6"/>
    <path class="leg fore far" d="M18 -16L27 -4h5"/>
    <g class="tail">
      <path
        class="fur dark"
        d="M-22 -13C-46 -10 -66 -24 -63 -52C-61 -65 -47 -66 -45 -55C-43 -40 -36 -30 -20 -28Z"
      />
      <path class="streak" d="M-28 -20Q-52 -26 -54 -52"/>
    </g>
    <path
      class="fur"
      d="M-29 -18C-31 -34 -12 -41 2 -38C10 -37 16 -35 21 -32L21 -15C10 -7 -27 -3 -29 -18Z"
    />
    <path class="belly" d="M-14 -9C-4 -16 10 -17 21 -20V-15C14 -10 -2 -7 -14 -9Z"/>
    <path class="leg hind" d="M-17 -18L-25 -8L-23 1h8"/>
    <path class="leg fore" d="M12 -16L18 -2h6"/>
    <path fill={color} d="M7 -38L15 -38L20 -15L11 -12ZM9 -36L-5 -47L-6 -38Z"/>
    <g class="head">
      <path class="tongue" d="M42 -24q6 3 9 -1"/>
      <path
        class="fur"
        d="M11 -31C12 -44 27 -45 34 -38C38 -34 43 -32 48 -30C49 -26 45 -24 39 -22C30 -17 12 -15 11 -31Z"
      />
      <path class="belly" d="M17 -21Q32 -26 45 -25Q30 -14 17 -21Z"/>
      <circle cx="17" cy="-40" r="5.5" fill="#e0a48c" stroke="#7a4f2e" stroke-width="2.5"/>
      <circle cx="29" cy="-33" r="4.6" fill="#ecd3a4"/>
      <circle cx="29.5" cy="-33" r="3.3" fill="#1a100b"/>
      <circle cx="30.6" cy="-34.2" r="1.1" fill="#fff"/>
      <circle cx="47.5" cy="-29" r="2.4" fill="#3a1f1c"/>
      <circle class="berry" cx="43" cy="-20" r="5"/>
    </g>
  </g>
}
