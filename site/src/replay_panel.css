.replay-heading { grid-area: top; text-align: center }
h1 { margin: 0; font-size: 1.5rem; font-weight: 800 }
p { margin: 0; max-width: none; font-size: 1rem }

.replay { grid-area: bottom; min-width: 0 }
.transport { display: flex; align-items: center; gap: 14px }
.transport input { flex: 1; max-width: none }

ol { display: flex; margin: 8px 0 0; padding: 2px 0 6px; overflow-x: auto; list-style: none }
li { flex: none; margin: 0; padding-right: 8px }
li button { display: grid; grid-template-columns: 1fr auto; gap: 0; width: 100%; height: auto; padding: 5px 9px; text-align: left }
li button.current { background: #ffdf8a }
small { grid-column: 1 / 3; color: inherit; font-size: 0.75rem; font-weight: 400 }
