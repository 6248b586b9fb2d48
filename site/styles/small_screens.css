/* Below this width, a button has no room for its guest's details on two lines. */
@media (max-width: 1200px) {
  .ooze { padding-inline: 6px }
  .ooze kbd { top: 0; right: 0 }
  .occupant { gap: 6px }
  .occupant svg { width: 38px; height: 38px }
  .occupant small { line-height: 1.15; white-space: normal }
}

/* Below this width, the notes go under the game and the page scrolls. */
@media (max-width: 980px) {
  .game { grid-template: "top" auto "stage" auto "dock" auto "side" 1fr / minmax(0, 1fr); height: auto; min-height: 100dvh }
  .stage { height: min(100dvh - var(--bar-height) - var(--dock-height), 86vw); margin: 0; border-radius: 0 }
  .dock { padding-inline: 12px }
  .side { overflow: visible }
  .welcome { padding-block: 18px 28px }
  .phase-demonstration .dock { display: none }
  .phase-demonstration .stage { height: min(50dvh, 72vw) }
  .game:not(.phase-demonstration) h1 { font-size: 1.05rem }
  .notebook li { height: 54px }
}

/* Below this width, a report's tables have no room for their usual gaps. */
@media (max-width: 760px) {
  .report :is(td, th):not(:first-child) { padding-inline-start: 4px }
  .report :is(td, th):not(:last-child) { padding-inline-end: 4px }
}

/* The picture is small here, so the writing in it is enlarged. */
@media (max-width: 640px), (max-height: 520px) {
  .tag-body { transform: scale(1.65) }
  .tag-name { display: none }
  .sign > * { transform: scale(1.7) }
  .overlay { top: 8px }
  .game .overlay > .trouble { padding-block: 2px; font-size: 0.8rem; line-height: 1.2 }
  .coach p { padding: 5px 12px; font-size: 0.85rem }
}

@media (max-width: 640px) {
  .game { --bar-height: 52px }
  .top-bar { gap: 4px; padding-inline: 12px 6px }
  .game:not(.phase-demonstration) h1 { position: absolute; clip-path: inset(50%) }
  .progress { flex: 1; gap: 6px; min-width: 0 }
  .progress p { font-size: 0.8rem }
  .goal svg { display: none }
  .progress .bar { position: absolute; inset: calc(var(--bar-height) - 4px) 0 auto; height: 4px; border-radius: 0 }
  .clock { min-width: 0; font-size: 0.8rem }

  .gauge small, .ooze kbd { display: none }
  .occupant small { font-size: 0.72rem }

  .report h2 { font-size: 1.6rem }
  .report > footer { row-gap: 4px; padding-block: 8px 6px }
  .warning-room { flex-basis: 100%; order: 1; justify-items: end }
  .report .details { grid-template-columns: 1fr }
  .report .tallies :is(td, th):not(:first-child) { padding-inline-start: 0; font-size: 0.8rem }
  .report .tallies :is(td, th):not(:last-child) { padding-inline-end: 2px }
  .growths { grid-template-columns: repeat(2, minmax(0, 1fr)) }
}

/* Otherwise the heading would wrap for some purses and not for others, and move the buttons. */
@media (max-width: 420px) {
  #purse span { display: block }
}

@media (max-width: 380px) {
  .goal { display: none }
  dialog.report { padding-inline: 10px }
}

/* This is an upright phone or a narrow window, where the gauge goes above the buttons. */
@media (max-width: 640px) and (orientation: portrait), (max-width: 640px) and (height > 520px) {
  .game { --dock-height: 198px }
  .dock { grid-template-columns: repeat(4, minmax(0, 1fr)); gap: 10px 6px }
  .gauge { grid-column: 1 / -1; padding: 0 }
  .ooze { height: 124px; padding: 0; text-align: center }
  .occupant { flex-direction: column; gap: 4px }
  .occupant svg { width: 46px; height: 46px }
}

/* This is a phone on its side, where the buttons go next to the picture and share its height. */
@media (max-height: 520px) and (orientation: landscape) {
  .game { --bar-height: 44px }
  .game:not(.phase-demonstration) { grid-template: "top top" auto "stage dock" calc(100dvh - var(--bar-height)) "side side" auto / minmax(0, 1fr) clamp(170px, 33vw, 220px); height: auto }
  .game:not(.phase-demonstration) .stage { height: auto }
  .phase-demonstration .dock { display: none }
  .dock { grid-template: auto repeat(4, minmax(0, 1fr)) / minmax(0, 1fr); gap: 5px; height: auto; padding: 0 10px 8px }
  .gauge small { display: none }
  .ooze { height: auto; padding-inline: 8px; line-height: 1.15 }
  .occupant svg { width: min(46px, 12dvh); height: min(46px, 12dvh) }
}

@media (prefers-reduced-motion: reduce) {
  .shrew *, .pitcher, .flower, .puff, .ripple { animation: none !important }
}
