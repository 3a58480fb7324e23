header { display: flex; align-items: center; justify-content: space-between; min-height: 2rem }
.repairs:focus { outline: none }

ol { display: grid; margin: 0 -0.5rem; padding: 0; list-style: none }
li { display: flex; align-items: center; gap: 0.7rem; margin: 0; padding: 0.35rem 0.5rem; border-radius: var(--radius) }
li:hover { background: var(--muted) }
li div { display: grid; flex: 1; line-height: 1.25 }

.tag {
  display: grid;
  place-items: center;
  width: 1.5rem;
  height: 1.5rem;
  border-radius: 50%;
  background: var(--weak);
  color: white;
  font-size: 0.8rem;
  font-weight: 700;
}

.sturdy { display: flex; align-items: center; gap: 0.5rem; margin: 0; color: var(--primary-text) }

.neck { stroke: var(--weak); stroke-linecap: round; opacity: 0.8 }
.tongue { fill: var(--weak); opacity: 0.14; transition: opacity 0.15s }
.previewed .tongue { opacity: 0.4 }

.repair { stroke: var(--placed); visibility: hidden }
.repair.patch { stroke-linecap: round }
.previewed .repair { visibility: visible }

.flag path { fill: var(--weak); stroke: white; stroke-width: 0.35; stroke-linejoin: round }
.flag text { fill: white; font-size: 3px; font-weight: 700; text-anchor: middle }

@media (max-width: 36rem) {
  .flag > * { scale: 1.8 }
}
