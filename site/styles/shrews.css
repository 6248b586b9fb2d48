.fur { fill: #a8703f; stroke: #3d2413; stroke-opacity: 0.5 }
.fur.dark { fill: #80502b }
.streak { fill: none; stroke: #b9834e; stroke-width: 4; stroke-linecap: round }
.belly { fill: #ecd3a4 }
.leg { fill: none; stroke: #8a572e; stroke-width: 5.5; stroke-linecap: round; stroke-linejoin: round }
.leg.far { stroke: #5d3a1e }
.leg.hind { transform-origin: -16px -16px }
.leg.fore { transform-origin: 14px -16px }
.tail { transform-origin: -22px -20px; animation: nod 0.9s ease-in-out infinite alternate }
.head { transform-origin: 14px -28px }
.tongue { display: none; fill: none; stroke: #ff8fa3; stroke-width: 3.5; stroke-linecap: round }
.berry { display: none; fill: #a58bf5; stroke: #4a3492 }

.running .figure { animation: bound 0.16s ease-out infinite alternate }
.running .tail { animation: none; transform: rotate(-34deg) }
.running .hind { animation: stride 0.16s infinite alternate }
.running .fore { animation: stride 0.16s infinite alternate-reverse }
.eating .berry, .licking .tongue { display: inline }
.eating .head, .licking .head { animation: nod 0.13s infinite alternate }
.licking .tail { animation-duration: 0.25s }

@keyframes nod { from { transform: rotate(-5deg) } to { transform: rotate(5deg) } }
@keyframes bound { to { transform: translateY(-8px) rotate(-4deg) } }
@keyframes stride { from { transform: rotate(-35deg) } to { transform: rotate(45deg) } }

.tag-name, .catch text {
  font-weight: 700;
  text-anchor: middle;
  paint-order: stroke;
  stroke: var(--night);
  stroke-width: 4;
  stroke-linejoin: round;
}
.tag-name { font-size: 14px }

.dial { --face: var(--night); --ring: #8fd0c0; --ink: var(--cream) }
.dial-ready { --face: var(--nectar); --ring: #7a1f1f; --ink: #2a1500 }
.dial-empty { --face: #22362e; --ink: #a3b8aa }
.dial-face { fill: var(--face) }
.dial-track, .dial-ring { fill: none; stroke: var(--ring); stroke-width: 4.5 }
.dial-track { opacity: 0.2 }
.dial text { fill: var(--ink); font-size: 14px; font-weight: 700; text-anchor: middle }

.pellet { fill: #3b2412; stroke: #8a6238 }
.puff, .ripple { fill: none; stroke: var(--cream); stroke-width: 3; opacity: 0; animation: ripple 0.8s }
.catch .pellet { opacity: 0; animation: fall 0.5s ease-in }
.catch text { fill: var(--cream); font-size: 26px; animation: float 1.5s forwards }
.catch.yours text { fill: var(--nectar); font-size: 42px; stroke-width: 7 }
.catch.yours .ripple { stroke: var(--nectar); stroke-width: 6 }

@keyframes ripple { from { opacity: 0.9; transform: scale(0.5) } to { transform: scale(1.8) } }
@keyframes fall { from { opacity: 1; transform: translateY(-16px) } 80% { opacity: 1 } to { transform: translateY(6px) } }
@keyframes float { from { transform: translateY(14px) } 70% { opacity: 1 } to { opacity: 0; transform: translateY(-14px) } }

.worn { stroke: #b8a35c; stroke-linecap: round; transition: stroke-width 1s, opacity 1s }
.approach { stroke-width: 5; stroke-linecap: round; stroke-dasharray: 0 13 }
