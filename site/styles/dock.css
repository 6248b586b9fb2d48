.dock {
  grid-area: dock;
  display: grid;
  grid-template-columns: minmax(0, 1.2fr) repeat(4, minmax(0, 1fr));
  gap: 10px;
  height: var(--dock-height);
  padding: 12px 0 12px 16px;
}

.gauge { display: grid; align-content: center; gap: 5px; padding-inline-end: 8px }
.gauge p { display: flex; justify-content: space-between; margin: 0 }
.gauge strong { color: var(--nectar); font-variant-numeric: tabular-nums }
.gauge small { color: var(--sage); font-size: 0.75rem; line-height: 1.2 }
.gauge.low strong { color: #ff8f7a }
.gauge.low .bar > div { background: #ff8f7a }

.bar { height: 14px; overflow: hidden; border-radius: 7px; background: var(--line) }
.bar > div { height: 100%; background: linear-gradient(#ffe08a, var(--nectar)); transition: width 0.1s linear }

.ooze {
  position: relative;
  display: block;
  height: 76px;
  padding: 0 12px;
  overflow: hidden;
  border: 2px solid #48735d;
  border-radius: 14px;
  background: var(--panel);
  color: var(--cream);
  text-align: start;
  transition: background-color 0.1s, transform 0.1s;
}
.ooze, .handle { cursor: pointer; touch-action: none; user-select: none; -webkit-user-select: none }
.ooze:disabled { border: 2px dashed var(--line); background: none; color: var(--sage); cursor: default; opacity: 0.75 }
.ooze.ready { border-color: var(--nectar); box-shadow: 0 0 14px #ffc23366 }
.ooze.ready small { color: var(--nectar); font-weight: 700 }
.ooze[aria-pressed="true"] { border-color: var(--nectar); background: #4d3d0c; transform: translateY(2px) }
/* A finger has to land on the button itself, since its lifting goes unheard if what it touched has gone. */
.ooze > * { pointer-events: none }
.ooze kbd { position: absolute; top: 6px; right: 6px }

.occupant { display: flex; align-items: center; gap: 10px }
.occupant svg { flex: none; width: 46px; height: 46px }
.occupant strong, .occupant small { display: block; white-space: nowrap }
.occupant small { color: var(--sage) }
.patience { position: absolute; bottom: 0; left: 0; height: 6px; background: #ff8f7a; transition: width 0.05s linear }

/* A browser ignores touch-action on a shape that's inline. */
.handle { display: block; fill: transparent }
