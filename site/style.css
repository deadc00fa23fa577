@import "stet/look";

@palette { color: #ffb454; gray: cool }

html, body { margin: 0; height: 100%; overflow: hidden; background: #070a12; }

canvas { position: fixed; inset: 0; width: 100%; height: 100%; touch-action: none; cursor: crosshair; }
canvas.over-road { cursor: grab; }
canvas.holding { cursor: grabbing; }

main { font-size: 14px; }

.glass {
  background: rgb(10 14 26 / 0.78);
  backdrop-filter: blur(10px);
  border: 1px solid rgb(255 255 255 / 0.1);
  border-radius: 12px;
  pointer-events: auto;
}

.notice { position: fixed; top: 50%; left: 50%; translate: -50% -50%; padding: 1rem 1.5rem; }

/* The footer spans the window, so it has to let the pointer through to the picture. */
main > footer {
  position: fixed;
  inset: auto 16px 16px;
  display: flex;
  flex-direction: column;
  align-items: center;
  gap: 8px;
  pointer-events: none;
}

.toolbar { display: flex; flex-wrap: wrap; justify-content: center; gap: 4px 18px; padding: 6px; }
.toolbar [role="group"] { display: flex; align-items: center; gap: 2px; }
.toolbar .ghost[aria-pressed="true"] { color: var(--primary-text); background: rgb(255 255 255 / 0.08); }
.toolbar select { width: auto; margin-left: 6px; }

.swatch { display: grid; place-items: center; width: 26px; height: 32px; cursor: pointer; }
.swatch::before { content: ""; width: 12px; height: 12px; border-radius: 50%; background: currentColor; box-shadow: 0 0 8px; }
.swatch[aria-pressed="true"]::before { outline: 2px solid; outline-offset: 3px; }

.road-card { position: fixed; top: 16px; right: 16px; width: 240px; display: grid; gap: 8px; padding: 10px 14px 14px; }
.road-card header { display: flex; align-items: center; }
.road-card h2 { flex: 1; margin: 0; font-size: 16px; }

.slider { display: grid; grid-template-columns: 1fr auto; color: var(--muted-foreground); }
.slider b { color: var(--foreground); font-variant-numeric: tabular-nums; }
.slider input { grid-column: 1 / -1; width: 100%; accent-color: inherit; }

.toasts { --toasts-inset: auto 16px 84px auto; }

@media (max-width: 900px) {
  .caption { display: none; }
}

@media (max-width: 600px) {
  main > footer { inset: auto 8px 8px; }
  .road-card { position: static; box-sizing: border-box; width: 100%; grid-template-columns: 1fr 1fr 1fr; gap: 4px 12px; font-size: 12px; }
  .road-card header { grid-column: 1 / -1; }
}
