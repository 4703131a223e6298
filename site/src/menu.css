.title { grid-area: top; text-align: center }
h1 { margin: 0; font-size: clamp(1.7rem, min(4.4vw, 7.5vh), 3.4rem); font-weight: 900; line-height: 1.1 }
h1 span { color: #1673b8 }
p { margin: 0; max-width: none; font-size: 1.05rem }

ul { display: grid; margin: 0; padding: 0; list-style: none }
li { margin: 0 }
.lessons { grid-area: bottom; grid-template-columns: repeat(auto-fit, minmax(9rem, 1fr)); gap: 8px 24px; padding: 4px; font-size: 0.92rem; line-height: 1.3 }
.lessons strong { display: block; font-size: 1.05rem }

.days { gap: 10px }
.days button { display: grid; grid-template-columns: 1fr auto; gap: 0; width: 100%; height: auto; padding: 9px 14px; text-align: left }
.days strong { font-size: 1.1rem }
.days small { font-size: 0.85rem; font-weight: 400 }
.days button > :global(:nth-child(even)) { text-align: right }

.lease { display: grid; gap: 6px; margin: 0 }
.lease strong { font-size: 1.1rem }
.lease small { display: block; font-size: 0.85rem }
.record { font-weight: 700 }
.signing { display: flex; gap: 10px }
.signing input { flex: 1; width: 0; height: auto }

@media (max-aspect-ratio: 4 / 5) {
  .lessons { grid-template-columns: 1fr }
}
