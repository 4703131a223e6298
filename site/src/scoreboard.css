.scoreboard {
  grid-area: top;
  display: grid;
  grid-template-columns: 1fr auto auto;
  align-items: center;
  gap: 4px 0;
  width: min(100%, max(44rem, (100dvh - 130px) * 1.5));
  margin-inline: auto;
}

h1, p, .scoreboard dl, dd { margin: 0 }
h1, h2 { font-size: 1.5rem; font-weight: 800; line-height: 1.1 }
hgroup { display: block }
.scoreboard dl { display: grid; grid-template-columns: repeat(4, 1fr); gap: 0 }
.scoreboard dl > div { display: block; min-width: 6.5rem; text-align: center }
dt { font-size: 0.72rem; letter-spacing: 0.06em; text-transform: uppercase }
dd { font-size: 1.35rem; font-weight: 800; line-height: 1.2; font-variant-numeric: tabular-nums }

@media (max-width: 680px) {
  .scoreboard { grid-template-columns: 1fr auto }
  hgroup p { display: none }
  .scoreboard dl { grid-area: 2 / 1 / 3 / 3 }
  .scoreboard dl > div { min-width: 0 }
  dd { font-size: 1.1rem }
}

@media (max-height: 480px) and (min-aspect-ratio: 3 / 2) {
  .scoreboard { grid-template-columns: 1fr auto; gap: 14px 0 }
  .scoreboard .row { --gap: 4px }
  h1 { font-size: 1.2rem }
  hgroup p { display: none }
  .scoreboard dl { grid-area: 2 / 1 / 3 / 3; grid-template-columns: 1fr 1fr; row-gap: 10px }
}
