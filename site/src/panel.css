.counter p { margin: 0; color: var(--muted-foreground) }

.counter strong {
  display: block;
  color: var(--foreground);
  font: 600 2.6rem / 1.1 var(--font-heading);
  font-variant-numeric: lining-nums tabular-nums;
}

.gauge { height: 0.7rem; overflow: hidden; border: 2px solid var(--mat); border-radius: 4px; background: var(--mat) }
.gauge div { height: 100%; border-radius: 2px; background: var(--sheet) }

.legend { display: flex; flex-wrap: wrap; justify-content: space-between; gap: 0 0.5rem; margin: 0; padding: 0; list-style: none; font-size: 0.92em }
.legend li { display: flex; align-items: center; gap: 0.35rem; margin: 0 }
.legend li::before { content: ""; width: 0.75rem; height: 0.75rem; border-radius: 50%; background: var(--sheet) }
.legend .automatic::before { border-radius: 2px; background: var(--automatic) }
.legend .placed::before { border-radius: 2px; background: var(--placed) }
