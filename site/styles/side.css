.side { grid-area: side; padding: 0 16px 12px; overflow-y: auto }

.welcome { display: grid; align-content: start; gap: 16px; padding-inline: 22px; font-size: 0.95rem }
.welcome h2 { color: var(--nectar); font-size: 1.75rem; line-height: 1.15 }
.welcome button { height: 50px; font-size: 1.1rem; font-weight: 700 }
.welcome ul { display: grid; gap: 14px; margin: 4px 0 0; padding: 0; list-style: none }
.welcome li { display: flex; gap: 12px; margin: 0; color: var(--sage); line-height: 1.4 }
.welcome li svg { flex: none; width: 22px; height: 22px; color: var(--nectar) }
.welcome strong { color: var(--cream) }
