.books { grid-area: top; display: flex; flex-wrap: wrap; align-items: center; justify-content: center; gap: 0 24px }
h1 { margin: 0; font-size: 1.5rem; font-weight: 800; line-height: 1.1 }
.books dl { display: flex; gap: 20px; margin: 0 }
.books dl > div { display: block; text-align: center }
dt { font-size: 0.72rem; letter-spacing: 0.06em; text-transform: uppercase }
dd { margin: 0; font-size: 1.35rem; font-weight: 800; line-height: 1.2; font-variant-numeric: tabular-nums }

.doors { display: grid; grid-template-columns: 1fr auto; gap: 10px }
.doors .primary { font-size: 1.1rem }
h2 { margin: 0 0 6px; font-size: 1.1rem; font-weight: 800 }

.shop { display: grid; grid-template-columns: 1fr 1fr; gap: 8px 10px; margin: 0; padding: 0; list-style: none }
.shop li { margin: 0 }
.shop button { display: grid; gap: 0; width: 100%; height: 100%; padding: 4px }
.shop small { font-size: 0.8rem; font-weight: 400 }
.reply { min-height: 1.2em; margin: 8px 0 0; font-size: 0.85rem; font-weight: 700; line-height: 1.2 }

.diary { margin: 0; padding: 0; list-style: none; font-size: 0.92rem }
.diary li { display: grid; grid-template-columns: 5.6rem 1fr; margin: 0; padding: 4px 0; border-top: 1px solid #e2d5b8 }
.brimming { padding: 0 8px; border-radius: 8px; background: #ffc53d; font-size: 0.8rem; font-weight: 700 }

@media (max-width: 680px) {
  .books { gap: 0 12px }
  .books dl { gap: 12px }
  h1, dd { font-size: 1.1rem }
}
