body { background: var(--night) }

.game { display: grid; grid-template-rows: 1fr auto; height: 100dvh; color: var(--cream); background: var(--night) }
.stage { position: relative; min-height: 0; overflow: hidden }
.scene { position: absolute; inset: 0; width: 100%; height: 100%; user-select: none }
