/* Below this width, the notes go under the game and the page scrolls. */
@media (max-width: 980px) {
  .game { grid-template: "top" auto "stage" auto "dock" auto "side" 1fr / minmax(0, 1fr); height: auto; min-height: 100dvh }
  .stage { height: min(100dvh - 160px, 86vw); margin: 0; border-radius: 0 }
  .dock { padding-inline: 12px }
  .side { overflow: visible }
  .welcome { padding-block: 18px 28px }
  .phase-demonstration .dock { display: none }
  .phase-demonstration .stage { height: min(50dvh, 72vw) }
  .game:not(.phase-demonstration) h1 { font-size: 1.05rem }
  .notebook li { height: 54px }
}

/* The picture is small here, so the writing in it is enlarged. */
@media (max-width: 640px), (max-height: 520px) {
  .tag-body { transform: scale(1.65) }
  .tag-name { display: none }
  .sign > * { transform: scale(1.7) }
  .coach { top: 8px }
  .coach p { padding: 5px 12px; font-size: 0.85rem }
}

@media (max-width: 640px) {
  .top-bar { gap: 4px; height: 52px; padding-inline: 12px 6px }
  .game:not(.phase-demonstration) h1 { position: absolute; clip-path: inset(50%) }
  .progress { flex: 1; gap: 6px; min-width: 0 }
  .goal { font-size: 0.8rem }
  .goal svg { display: none }
  .progress .bar { position: absolute; inset: 48px 0 auto; height: 4px; border-radius: 0 }
  .clock { min-width: 0; font-size: 0.8rem }

  .dock { grid-template-columns: repeat(4, minmax(0, 1fr)); gap: 10px 6px }
  .gauge { grid-column: 1 / -1; padding: 0 }
  .gauge small, .ooze kbd { display: none }
  .ooze { height: 124px; padding: 0; text-align: center }
  .occupant { flex-direction: column; gap: 4px }
  .occupant small { font-size: 0.72rem }

  .report h2 { font-size: 1.6rem }
  .report .details { grid-template-columns: 1fr }
}

/* This is a phone on its side, where the buttons go next to the picture. */
@media (max-height: 520px) and (min-width: 641px) {
  .game:not(.phase-demonstration) { grid-template: "top top" auto "stage dock" auto "side side" auto / minmax(0, 1fr) 220px; height: auto }
  .top-bar { height: 44px }
  .stage { height: calc(100dvh - 44px) }
  .dock { grid-template: auto repeat(4, 1fr) / 1fr; gap: 5px; padding: 0 10px 8px }
  .gauge small { display: none }
  .ooze { height: auto }
}

@media (prefers-reduced-motion: reduce) {
  .shrew *, .pitcher, .flower, .puff, .ripple { animation: none !important }
}
