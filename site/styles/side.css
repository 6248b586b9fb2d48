.side { grid-area: side; padding: 0 16px 12px; overflow-y: auto }

.welcome { display: grid; align-content: start; gap: 14px; padding-inline: 22px; font-size: 0.95rem }
.welcome h2 { color: var(--nectar); font-size: 1.75rem; line-height: 1.15 }
.welcome button { height: 50px; font-size: 1.1rem; font-weight: 700 }
.season-choices { display: grid; gap: 8px }
.season-choices button { height: 42px; font-size: 1rem }
.season-choices p { color: var(--sage); font-size: 0.85rem; line-height: 1.35 }
.best { color: var(--sage) }
.welcome ul { display: grid; gap: 14px; margin: 4px 0 0; padding: 0; list-style: none }
.welcome li { display: flex; gap: 12px; margin: 0; color: var(--sage); line-height: 1.4 }
.welcome li svg { flex: none; width: 22px; height: 22px; color: var(--nectar) }
.welcome strong { color: var(--cream) }

.notebook header { display: flex; align-items: end; gap: 12px; padding-bottom: 8px }
.notebook hgroup { flex: 1 }
.notebook hgroup p { color: var(--sage); font-size: 0.78rem; line-height: 1.3 }
.notebook ul { margin: 0; padding: 0; list-style: none }
.notebook li {
  display: grid;
  grid-template-columns: 44px 1fr auto;
  align-items: center;
  gap: 10px;
  height: clamp(54px, (100dvh - 150px) / 8, 80px);
  margin: 0;
  border-top: 1px solid var(--line);
  color: var(--sage);
  white-space: nowrap;
  transition: opacity 0.5s;
}
.notebook li small { color: var(--cream) }
.notebook .away { opacity: 0.45 }
.notebook .dial, .dock .dial { --night: #050f0b }

.memory { display: flex; gap: 3px }
.memory span { width: 17px; font-size: 0.75rem; text-align: center }
.memory .legend { color: color-mix(in srgb, var(--rim), white 35%); font-weight: 700; line-height: 17px; text-align: start; writing-mode: sideways-lr }
.memory [role="img"] { position: relative; height: 42px; overflow: hidden; border-radius: 4px; background: var(--panel); line-height: 42px }
.memory i { position: absolute; inset: auto 0 0; min-height: 2px; background: var(--rim); transition: height 0.5s }

.mode-switch { margin-inline-end: auto; color: var(--sage); font-weight: 400 }
#mode-choice { display: grid; gap: 8px; scroll-margin: 8px }
