.desk { left: 0.8em; }

h1 { margin: 0; font: italic 600 1.75em / 1.1 var(--font-heading); letter-spacing: 0; }

.tools, footer { display: grid; grid-auto-flow: column; grid-auto-columns: 1fr; gap: 0.4em; }
.advice { min-height: 2.7em; color: #fff1dcb8; }

.sight { display: grid; grid-template-columns: 13.5em 1fr; align-items: center;  }
.sight input { width: 100%; min-height: 0; margin: 0; accent-color: var(--cream); }
.news { min-height: 2.6em; color: #ffd9a8; font: 1.12em / 1.3 var(--font-heading); }
