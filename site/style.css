@import "stet/look";

@palette { color: #1673b8; gray: warm }

:root {
  --ink: #3d2f2a;
  --paper: #fffdf7;
  --radius: 12px;
  --font-sans: ui-rounded, "Trebuchet MS", Arial, sans-serif;
  --font-heading: var(--font-sans);
}

body, main { background: #f8efdc; color: var(--ink) }

main {
  display: grid;
  grid-template: "top" auto "stage" minmax(0, 1fr) "bottom" auto / minmax(0, 1fr);
  gap: 10px 20px;
  height: 100dvh;
  padding: 12px 16px;
}

/* The canvas is as large as fits. The picture turns upright whenever the canvas does. */
.stage { grid-area: stage; container-type: size; display: grid; place-items: center }

canvas {
  width: min(100cqw, 150cqh);
  aspect-ratio: 3 / 2;
  border-radius: 12px;
  box-shadow: 0 0 0 2px var(--ink), 0 6px 0 2px rgb(61 47 42 / 0.18);
  user-select: none;
}

:is(.phase-playing, .phase-morning) canvas { touch-action: none }
canvas.can-grab { cursor: grab }
canvas.grabbing { cursor: grabbing }

/* Its height is fixed, so that the yard doesn't move under a drag when the words change. */
.advice {
  grid-area: bottom;
  display: grid;
  place-content: center;
  height: 2.2rem;
  margin: 0;
  font-size: 1.05rem;
  font-weight: 700;
  line-height: 1.15;
  text-align: center;
}

/* The shortest windows end above the advice. Its row stays, or the yard would grow into it. */
.too-small { position: fixed; inset: auto 0 0; padding: 8px; background: #f8efdc }

.phase-menu, .phase-morning, .phase-bill { grid-template: "top side" auto "stage side" minmax(0, 1fr) "bottom side" auto / minmax(0, 1fr) 21.5rem }
.side { grid-area: side; display: grid; align-content: safe center; gap: 14px; padding: 4px; overflow-y: auto }
.actions { display: flex; flex-wrap: wrap; gap: 10px }
.actions button { flex: 1 1 auto }
.actions .primary { width: 100%; min-height: 3rem; font-size: 1.1rem }

button:not(table *) { border: 2px solid var(--ink); box-shadow: 0 2px 0 var(--ink); font-weight: 700; min-height: 2.4rem }
button:not(table *, .primary) { background: var(--paper); color: var(--ink) }
button:not(table *, .primary):hover { background: #fff2c9 }
button.icon { width: 2.4rem; flex: none }

.bad { color: #b92a1c }

@media (max-aspect-ratio: 4 / 5) {
  main { padding: 8px }
  .advice { font-size: 0.9rem }
  canvas { width: min(100cqw, 66.66cqh); aspect-ratio: 2 / 3 }
  .phase-bill { grid-template: "side" auto "top" auto "stage" 66dvh "bottom" auto / minmax(0, 1fr); height: auto }
  .phase-menu { grid-template: "top" auto "stage" 66vw "side" auto "bottom" auto / minmax(0, 1fr); height: auto }
  .phase-morning { grid-template: "top" auto "stage" 60dvh "bottom" auto "side" auto / minmax(0, 1fr); height: auto; gap: 6px }
  .phase-menu canvas { width: 100cqw; aspect-ratio: 3 / 2 }
}

/* On a phone that's held sideways, the yard needs all of the height. */
@media (max-height: 480px) and (min-aspect-ratio: 3 / 2) {
  main { grid-template: "stage top" auto "stage bottom" minmax(0, 1fr) / minmax(0, 1fr) 14.5rem; gap: 8px 12px; padding: 8px }
  .advice { height: auto; font-size: 0.9rem }
  .phase-menu, .phase-morning, .phase-bill { grid-template: "top side" auto "stage side" 72dvh "bottom side" 1fr / minmax(0, 1fr) 19rem; height: auto }
  .side { align-content: start }
  .phase-morning .advice { align-self: start }
}

/* A narrow window has no room for the menu or the bill beside the yard, even if it isn't upright. */
@media (width < 560px) and (aspect-ratio > 4 / 5), (width < 800px) and (4 / 5 < aspect-ratio < 3 / 2) {
  .phase-bill { grid-template: "side" auto "top" auto "stage" min(62vw, 90dvh) "bottom" auto / minmax(0, 1fr); height: auto }
  .phase-menu { grid-template: "top" auto "stage" min(62vw, 90dvh) "side" auto "bottom" auto / minmax(0, 1fr); height: auto }
  .phase-morning { grid-template: "top" auto "stage" min(62vw, 70dvh) "bottom" auto "side" auto / minmax(0, 1fr); height: auto }
}
