/* Nothing that's typed or complained of changes this height, or the sheet would move under a drag. */
.lettering { display: grid; grid-template: auto auto / minmax(0, 1fr) minmax(0, 2.4fr); gap: 0.5rem 1rem; width: 100% }

textarea { grid-row: span 2; field-sizing: fixed; height: 100%; min-height: 0; resize: none }

.spacing, .sizes, .outcome { display: flex; align-items: center; gap: 0.5rem }
.sizes { flex-wrap: wrap; column-gap: 1.25rem }
.height { flex: 1 1 17rem }
.height output { min-width: 3.9em }

.status-lines { display: grid; flex: 1; align-content: center; height: 2.25rem; font-size: 0.9em; line-height: 1.2 }
.status-lines p { margin: 0 }

.preview { fill: none; stroke: #8a5cf0; stroke-linecap: round; stroke-linejoin: round; opacity: 0.6 }
.preview.misfit { stroke: #f01e14 }

@media (max-width: 56rem) {
  .lettering { grid-template: none / minmax(0, 1fr) }
  textarea { grid-row: auto; height: 4.25rem }
  .outcome { flex-wrap: wrap }
  .outcome button { flex: 1 }
  .status-lines { flex-basis: 100%; height: auto; text-align: center }
}
