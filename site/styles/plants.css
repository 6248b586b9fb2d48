.plant-yours { --urn: #c3d955; --blush: #d8434a; --rim: #f04a55; --leaf: #6db646 }
.plant-lowii { --urn: #7fa552; --blush: #6b3a2c; --rim: #8c4634; --leaf: #3f7f48 }
.plant-rajah { --urn: #9b3f62; --blush: #66244a; --rim: #c2527e; --leaf: #35703f }
.plant-macrophylla { --urn: #d29a48; --blush: #b5562c; --rim: #dd7434; --leaf: #35703f }
.plant-ephippiata { --urn: #6fa593; --blush: #5b4484; --rim: #8465b5; --leaf: #3f7f48 }

.shadow { fill: #06180f; opacity: 0.3 }
.urn { fill: var(--urn); stroke: #1d2a14; stroke-opacity: 0.45; stroke-width: 1.5 }
.blush { fill: var(--blush); opacity: 0.85 }
.freckles { fill: none; stroke: var(--blush); stroke-width: 3.5; stroke-linecap: round; opacity: 0.7 }
.rim { fill: #2a0c14; stroke: var(--rim); stroke-width: 8 }
.ribs { fill: none; stroke: #2a0c14; stroke-width: 8; stroke-dasharray: 1 3.4; opacity: 0.35 }
.lid { fill: var(--urn); stroke: var(--blush); stroke-width: 2.5 }
.lid-face { fill: var(--blush); opacity: 0.8 }
.puddle { fill: var(--nectar); stroke: #fff0b3; stroke-width: 2 }
.leaf { fill: var(--leaf); stroke: #12301c; stroke-opacity: 0.5 }
.vein { fill: none; stroke: #d5ea94; stroke-width: 1.3; opacity: 0.6 }
.tendril { fill: none; stroke: #9dbb4c; stroke-width: 3.5; stroke-linecap: round }
.petals { stroke: #ff7a8a; stroke-width: 7; stroke-linecap: round }

.spurt { --leaf: #7cc04e }
.rich-sap { --leaf: #2f8f45 }
.rich-sap .vein { stroke: var(--nectar); stroke-width: 4; stroke-linecap: round; opacity: 1 }
.rich-sap .tendril { stroke: var(--nectar); stroke-width: 5 }
.pool { fill: var(--nectar) }
.sweet-nectar :is(.puddle, .pool) { fill: #ffc2e2 }
.sparkle { fill: #fff0f8 }
.soft-rim .rim { stroke: #ffd9d0; stroke-width: 15 }
.soft-rim .ribs { stroke: #fff; stroke-width: 19; stroke-dasharray: 2 3 }

.bud { transition: transform 0.6s }
.pitcher { transform-origin: 0 100px; animation: sprout 0.8s cubic-bezier(0.3, 1.6, 0.5, 1) }
.flower { animation: sprout 1.6s cubic-bezier(0.3, 1.3, 0.5, 1) }

@keyframes sprout { from { transform: scale(0.4) } }

.sign rect { fill: var(--night); opacity: 0.72 }
.sign .arrow { fill: #c3d955; stroke: var(--night) }
.sign text { fill: var(--sage); font-size: 15px; text-anchor: middle }
.sign tspan { fill: var(--cream); font-weight: 700 }
