/* The mask tears the paper's bottom edge. */
.receipt {
  padding: 22px 20px 30px;
  background: var(--paper);
  font-family: ui-monospace, "Courier New", monospace;
  text-align: center;
  mask: conic-gradient(from -45deg at bottom, #0000, #000 1deg 89deg, #0000 90deg) 50% / 16px 100%;
}

h2 { margin: 0; font-size: 1.6rem; font-weight: 800 }
p { margin: 4px 0 0; font-size: 0.75rem }
.verdict { font-size: 0.9rem }
dl { display: block; margin: 16px 0 6px; padding-top: 10px; border-top: 2px dashed #cdbd9c }
dl > div { display: flex; justify-content: space-between; padding: 5px 0 }
dt { color: inherit }
dt, dd { margin: 0; font-size: 0.95rem }
dl > .total { margin-top: 10px; padding-top: 12px; border-top: 2px dashed #cdbd9c }
.total > * { font-size: 1.4rem; font-weight: 800 }
.reckoning { margin-top: 6px; font-weight: 700 }

.stars { color: #d9cdb4; font-size: 1.2rem; white-space: nowrap }
.receipt .stars { font-size: 3.2rem; line-height: 1.2 }
.earned { color: #f0a500 }
