@import "stet/look";

@palette { color: #ffb454; gray: cool }

html, body { margin: 0; height: 100%; overflow: hidden; background: #070a12; }

canvas { position: fixed; inset: 0; width: 100%; height: 100%; touch-action: none; cursor: crosshair; }
canvas.over-road { cursor: grab; }
canvas.holding { cursor: grabbing; }

main { font-size: 14px; }

.glass {
  background: rgb(10 14 26 / 0.78);
  backdrop-filter: blur(10px);
  border: 1px solid rgb(255 255 255 / 0.1);
  border-radius: 12px;
  pointer-events: auto;
}

.notice { position: fixed; top: 50%; left: 50%; translate: -50% -50%; padding: 1rem 1.5rem; }

/* The footer spans the window, so it has to let the pointer through to the picture. */
main > footer {
  position: fixed;
  inset: auto 16px 16px;
  display: flex;
  flex-direction: column;
  align-items: center;
  gap: 8px;
  pointer-events: none;
}

.title-card { position: fixed; top: 16px; left: 16px; width: 272px; display: grid; gap: 10px; padding: 12px 14px; }
.title-card h1 { font: 500 19px/1.2 Georgia, "Times New Roman", serif; letter-spacing: 0.01em; }
.title-card :is(h1, p, dl, dd) { margin: 0; }
.title-card dl { display: flex; justify-content: space-between; gap: 8px; }
.title-card dd { font-size: 18px; font-weight: 600; font-variant-numeric: tabular-nums; }
.title-card dt { font-size: 10.5px; font-weight: 400; color: var(--muted-foreground); }
.crossing-times div { flex: 1; }

.hint, .mood { font-size: 12px; line-height: 1.45; color: var(--muted-foreground); }
.mood.is-holding { color: #ff8a75; }

.toolbar { display: flex; flex-wrap: wrap; justify-content: center; gap: 4px 18px; padding: 6px; }
.toolbar [role="group"] { display: flex; align-items: center; gap: 2px; }
.toolbar .ghost[aria-pressed="true"] { color: var(--primary-text); background: rgb(255 255 255 / 0.08); }
.toolbar select { width: auto; margin-left: 6px; }

.swatch { display: grid; place-items: center; width: 26px; height: 32px; cursor: pointer; }
.swatch::before { content: ""; width: 12px; height: 12px; border-radius: 50%; background: currentColor; box-shadow: 0 0 8px; }
.swatch[aria-pressed="true"]::before { outline: 2px solid; outline-offset: 3px; }

.road-card { position: fixed; top: 16px; right: 16px; width: 240px; display: grid; gap: 8px; padding: 10px 14px 14px; }
.road-card header { display: flex; align-items: center; }
.road-card h2 { flex: 1; margin: 0; font-size: 16px; }

/* The cards scroll in a short window, to leave room for the toolbar. */
.title-card, .road-card { max-height: calc(100% - 86px); overflow-y: auto; }

.slider { display: grid; grid-template-columns: 1fr auto; color: var(--muted-foreground); }
.slider b { color: var(--foreground); font-variant-numeric: tabular-nums; }
.slider input { grid-column: 1 / -1; width: 100%; }

.crosswalk-here { display: flex; align-items: center; justify-content: space-between; font: inherit; color: var(--muted-foreground); }
.crosswalk-here input { margin: 0; }

.toasts { --toasts-inset: auto 16px 84px auto; }

@media (max-width: 1180px) {
  .caption { display: none; }
}

@media (max-width: 800px) {
  .toolbar { column-gap: 10px; }
  .toolbar .ghost { padding-inline: 8px; }
}

/* Here the toolbar may take two rows. */
@media (max-width: 720px) {
  .title-card, .road-card { max-height: calc(100% - 122px); }
}

/* On a phone that's held sideways, the sliders close up to make room for the switch. */
@media (max-height: 500px) {
  .road-card:has(.crosswalk-here) { row-gap: 3px; }
}

/* In its usual place on a phone, the notice that the switch gives would cover it. */
@media (max-width: 600px), (max-height: 500px) {
  main:has(.crosswalk-here) .toasts { --toasts-inset: 8px auto auto 8px; }
}

@media (max-width: 560px), (max-width: 600px) and (orientation: portrait) {
  main > footer { inset: auto 8px 8px; }
  .road-card { position: static; max-height: none; box-sizing: border-box; width: 100%; grid-template-columns: 1fr 1fr 1fr; gap: 4px 12px; font-size: 12px; }
  .road-card header { grid-column: 1 / -1; }
  .crosswalk-here { flex-direction: column; align-items: start; gap: 2px; }

  /* The card is over the junction here, so it has to be short. */
  .title-card { inset: 8px 8px auto; width: auto; gap: 3px; padding: 8px 12px; }
  .title-card h1 { font-size: 17px; }
  .title-card :is(dd, dt) { line-height: 1.25; }
  .title-card dd { font-size: 15px; }
  .title-card .hint { font-size: 11px; line-height: 1.3; }
  .title-card .slider { grid-template-columns: auto 2.2em 1fr; align-items: center; gap: 8px; font-size: 12px; }
  .title-card .slider input { grid-column: auto; }
  .crossing-times div { display: flex; flex: none; align-items: baseline; gap: 5px; }
}
