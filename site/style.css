@import "stet/look";

@palette { color: #ffb454; gray: cool }

html, body { margin: 0; height: 100%; overflow: hidden; background: #070a12; }

canvas { position: fixed; inset: 0; width: 100%; height: 100%; touch-action: none; cursor: crosshair; }
canvas.over-road { cursor: grab; }
canvas.holding { cursor: grabbing; }

/* Each panel has a cell of its own, so none can overlap another. A card scrolls if it has to. */
main {
  position: fixed;
  inset: 0;
  display: grid;
  grid-template: "title . road" minmax(0, 1fr) "tools tools tools" auto / minmax(0, 272px) 1fr minmax(0, 240px);
  row-gap: 8px;
  padding: 16px;
  font-size: 14px;
}

.title-card { grid-area: title; }
.road-card { grid-area: road; }
.title-card, .road-card { align-self: start; max-height: 100%; overflow-y: auto; }
.toolbar { grid-area: tools; justify-self: center; max-width: 100%; }

.glass {
  position: relative;
  background: rgb(10 14 26 / 0.78);
  backdrop-filter: blur(10px);
  border: 1px solid rgb(255 255 255 / 0.1);
  border-radius: 12px;
}

.notice { position: fixed; top: 50%; left: 50%; translate: -50% -50%; padding: 1rem 1.5rem; }

.title-card { display: grid; gap: 10px; padding: 12px 14px; }
.title-card h1 { font: 500 19px/1.2 Georgia, "Times New Roman", serif; letter-spacing: 0.01em; }
.title-card :is(h1, p, dl, dd) { margin: 0; }
.title-card dl { display: flex; justify-content: space-between; gap: 8px; }
.title-card dd { font-size: 18px; font-weight: 600; font-variant-numeric: tabular-nums; }
.title-card dt { font-size: 10.5px; font-weight: 400; color: var(--muted-foreground); }
.crossing-times div { flex: 1; }

.hint, .mood { font-size: 12px; line-height: 1.45; color: var(--muted-foreground); }
.mood.is-holding { color: #ff8a75; }

.toolbar { display: flex; flex-wrap: wrap; justify-content: center; gap: 4px 18px; padding: 6px; }
.toolbar [role="group"] { display: flex; align-items: center; gap: 2px; min-width: 0; }
.toolbar button { flex-shrink: 1; min-width: 0; }
.toolbar .ghost[aria-pressed="true"] { color: var(--primary-text); background: rgb(255 255 255 / 0.08); }
.toolbar select { flex: none; width: auto; margin-left: 6px; }

.swatch { display: grid; place-items: center; width: 26px; height: 32px; cursor: pointer; }
.swatch::before { content: ""; width: 12px; height: 12px; border-radius: 50%; background: currentColor; box-shadow: 0 0 8px; }
.swatch[aria-pressed="true"]::before { outline: 2px solid; outline-offset: 3px; }

.road-card { display: grid; gap: 8px; padding: 10px 14px 14px; }
.road-card header { display: flex; align-items: center; }
.road-card h2 { flex: 1; margin: 0; font-size: 16px; }

.slider { display: grid; grid-template-columns: 1fr auto; color: var(--muted-foreground); }
.slider b { color: var(--foreground); font-variant-numeric: tabular-nums; }
.slider input { grid-column: 1 / -1; width: 100%; }

.crosswalk-here { display: flex; align-items: center; justify-content: space-between; font: inherit; color: var(--muted-foreground); }
.crosswalk-here input { margin: 0; }

.toasts { --toasts-inset: auto 16px 84px auto; }

@media (max-width: 1180px) {
  .caption { display: none; }
}

@media (max-width: 800px) {
  .toolbar { column-gap: 10px; }
  .toolbar .ghost { padding-inline: 8px; }
}

/* In its usual place on a phone, the notice that the switch gives would cover it. */
@media (max-width: 600px), (max-height: 500px) {
  main:has(.crosswalk-here) .toasts { --toasts-inset: 8px auto auto 8px; }
}

/* A phone that's held upright. */
@media (max-width: 560px) and (aspect-ratio < 3/2), (max-width: 600px) and (orientation: portrait) {
  main { grid-template: "title" auto "road" minmax(0, 1fr) "tools" auto / 100%; padding: 8px; }
  .road-card { align-self: end; grid-template-columns: 1fr 1fr 1fr; gap: 4px 12px; font-size: 12px; }
  .road-card header { grid-column: 1 / -1; }
  .crosswalk-here { flex-direction: column; align-items: start; gap: 2px; }

  /* The card is over the junction here, so it has to be short. */
  .title-card { gap: 3px; padding: 8px 12px; }
  .title-card h1 { font-size: 17px; }
  .title-card :is(dd, dt) { line-height: 1.25; }
  .title-card dd { font-size: 15px; }
  .title-card .hint { font-size: 11px; line-height: 1.3; }
  .title-card .slider { grid-template-columns: auto 2.2em 1fr; align-items: center; gap: 8px; font-size: 12px; }
  .title-card .slider input { grid-column: auto; }
  .title-card .crossing-times { flex-wrap: wrap; gap: 0 6px; }
  .crossing-times div { display: flex; flex: none; align-items: baseline; gap: 3px; }
}

/* A phone that's held sideways. Five ways is 56% of its height across, which follows from
   `road_in_view` in src/camera.stet, and the cards keep to either side. */
@media (max-height: 500px) and (aspect-ratio >= 3/2) {
  main { grid-template-columns: minmax(0, 1fr) 58dvh minmax(0, 1fr); row-gap: 4px; padding: 6px; }
  .slider, .crosswalk-here { font-size: 12px; line-height: 1.2; }

  .title-card { max-width: 272px; gap: 4px; padding: 6px 10px; }
  .title-card h1 { font-size: clamp(13px, 2.1vw, 17px); }
  .title-card dl { display: grid; gap: 0; justify-content: normal; }
  .title-card dl div { display: flex; align-items: baseline; justify-content: space-between; gap: 4px; }
  .title-card dt { order: -1; font-size: 11px; line-height: 1.2; }
  .title-card dd { font-size: 14px; line-height: 1.2; white-space: nowrap; }
  .hint, .mood { font-size: 11px; line-height: 1.25; }

  /* It's as tall with the switch as without. */
  .road-card { justify-self: end; width: min(100%, 240px); height: 300px; gap: 2px; align-content: space-between; padding: 2px 10px 8px; }
  .road-card header { margin-right: -8px; }
  .road-card h2 { font-size: 14px; }

  /* A second row would cover the junction, so the buttons narrow instead. */
  .toolbar { flex-wrap: nowrap; column-gap: 8px; padding: 2px; }
  .toolbar [role="group"] { gap: 0; }

  /* The hint gives up its room to the figures and the waiting limit. */
  @media (height < 360px) { .hint span { display: none; } }
  @media (height < 310px), (width < 560px) { .hint { display: none; } }
}
