dialog.report {
  --background: var(--panel);
  --card: var(--panel);
  --popover: var(--panel);
  --border: var(--line);
  --muted-foreground: var(--sage);
  width: min(860px, 100vw - 24px);
  max-width: none;
  padding-bottom: 0;
  scroll-padding-bottom: 120px;
  background: var(--panel);
  color: var(--cream);
}
/* A top bar that's too tight mustn't let the page slide sideways behind the report. */
.game:has(.report) { overflow-x: clip }
.report h2 { color: var(--nectar); font-size: 2rem; outline: none }
/* The buttons stay in view while a report that's too tall for the window scrolls behind them. */
.report > footer { position: sticky; z-index: 5; bottom: 0; align-items: center; margin-top: 0; padding-block: 12px 16px; border-top: 1px solid var(--line); background: var(--panel) }
/* The footer always has room for two lines of a warning, so that one moves and covers nothing. */
.warning-room { display: grid; flex: 1 1 0; place-items: center start; min-height: 2.25rem }
.report .trouble { padding: 2px 8px; border-radius: 8px; font-size: 0.8rem; line-height: 1.2 }
.report .new-best, .report .new-best > * { color: var(--nectar) }
.report > h3 { padding-bottom: 8px; font-size: 1.05rem }
.report .details { display: grid; grid-template-columns: 1.15fr 1fr; align-items: center; gap: 24px }
.report .details > * { min-width: 0 }
.report td, .report th { height: auto; padding-block: 5px; background: var(--panel) }

.race { margin: 0 }
.race svg { width: 100% }
.race text { fill: var(--sage); font-size: 13px }
.race .axis { stroke: #48735d }
.race .goal-line { stroke-dasharray: 4 4 }
.race .catches, .race .key { fill: none; stroke-linejoin: round }
.race ol { display: flex; flex-wrap: wrap; justify-content: space-between; gap: 4px 10px; margin: 8px 0 0; padding: 0; list-style: none }
.race li { margin: 0 }
.race li svg { display: block; width: 40px; height: 8px }

.night { display: grid; gap: 8px; padding-block: 12px; border-block: 1px solid var(--line) }
.night h3 { font-size: 1.05rem }
.night h3 strong { color: var(--nectar) }
.rival-news { color: var(--sage) }
.growths { display: grid; grid-template-columns: repeat(4, minmax(0, 1fr)); gap: 8px; margin: 0; padding: 0; list-style: none }
.growths li { position: relative; display: grid; grid-template: auto 1fr auto / minmax(0, 1fr); gap: 4px; margin: 0; padding: 10px; border: 1px solid #48735d; border-radius: 12px }
.growths small { color: var(--sage); line-height: 1.25 }
.growths .owned { border-color: #c3d955 }
.owned-mark { position: absolute; top: -0.5em; right: 10px; padding-inline: 4px; background: var(--panel); color: #c3d955; font-size: 0.75rem; line-height: 1 }
/* On a phone, "Give back" and its price take two lines, in a button of the same size. */
.growths button { padding: 0 6px; line-height: 1; white-space: normal; text-wrap: balance; user-select: none; -webkit-user-select: none }
.report .growths li:not(.owned) button:enabled { background: #c3d955; color: var(--night); font-weight: 700 }
