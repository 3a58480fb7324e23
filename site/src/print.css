.paper { fill: #fdfbf5 }

.paints, .actions { display: flex; align-items: center; gap: 0.5rem }
.paints button { width: 1.6rem; height: 1.6rem; min-height: 0; padding: 0; border-radius: 50%; box-shadow: 0 0 0 1px var(--border) }
.paints button[aria-pressed="true"] { box-shadow: 0 0 0 2px var(--card), 0 0 0 4px var(--foreground) }
.paint-rainbow { background-image: linear-gradient(120deg, #22c4d3, #5a22d3, #d3226f, #d3a722) }
.smears { opacity: 0.7 }
