body { background: var(--night) }

.game {
  --bar-height: 58px;
  --dock-height: 100px;
  display: grid;
  grid-template: "top top" auto "stage side" minmax(0, 1fr) "dock side" auto / minmax(0, 1fr) 330px;
  height: 100dvh;
  min-height: 480px;
  outline: none;
  background: var(--night);
  color: var(--cream);
}
.game button:not(.primary, .ghost, .plain, table *) { background: var(--line); color: var(--cream) }
.game p, .game h1, .game h2, .game h3 { margin: 0 }
.game h2 { font-family: var(--font-heading) }

.top-bar { grid-area: top; display: flex; align-items: center; gap: 12px; height: var(--bar-height); padding: 0 16px }
.top-bar h1 { margin-inline-end: auto; font-size: 1.5rem; white-space: nowrap }
.clock { min-width: 7em; font-variant-numeric: tabular-nums; text-align: end; white-space: nowrap }

.progress { display: flex; flex: 0 1 520px; align-items: center; gap: 12px; white-space: nowrap }
.progress p { white-space: nowrap }
.progress strong { color: var(--nectar); font-size: 1.6rem; font-variant-numeric: tabular-nums }
.progress .bar { position: relative; flex: 1 }
.progress .bar > div { background: linear-gradient(#c3d955, #8fba45); transition: width 0.4s }
.progress i { position: absolute; top: 0; width: 3px; height: 100%; background: var(--night) }
.top-bar div:has(> .season) > p { line-height: 1.1 }
.top-bar .season { color: var(--sage); font-size: 0.8rem }
.goal { display: flex; align-items: center; gap: 5px; color: var(--sage) }
.goal.reached { color: #ff9eaa; font-weight: 700 }

.stage { grid-area: stage; position: relative; margin-inline-start: 16px; overflow: hidden; border-radius: 16px }
.scene { position: absolute; inset: 0; width: 100%; height: 100%; user-select: none; -webkit-user-select: none }
.phase-paused .scene * { animation-play-state: paused }

/* What floats at the top of the picture is stacked, so that a warning never lies over a card. */
.overlay { position: absolute; inset: 16px 12px auto; display: flex; flex-direction: column; align-items: center; pointer-events: none }
.overlay > :is(.stage-card, dialog) { pointer-events: auto }
.overlay > .trouble { margin-bottom: 4px; text-align: center }

.stage-card {
  display: flex;
  align-items: center;
  gap: 10px;
  padding: 12px 16px;
  border-radius: 16px;
  background: var(--night);
  white-space: nowrap;
}

.coach p { padding: 8px 18px; border-radius: 20px; background: #0e1f19d9; font-size: 1.05rem; text-align: center }
.coach .urgent { background: var(--nectar); color: #2a1500; font-weight: 700 }

.game .trouble { padding: 6px 12px; border-radius: 12px; background: #6b2a1c; color: var(--cream); font-size: 0.85rem; line-height: 1.3 }
.game dialog.confirm { border-color: var(--line); background: var(--panel); color: var(--cream) }
.game dialog.confirm .confirm-buttons button.danger { background: #a8382a }
