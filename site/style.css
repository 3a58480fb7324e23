@import "stet/look";

@palette { color: #1d6b5c; gray: warm }

:root {
  --font-heading: "Iowan Old Style", "Palatino Linotype", Palatino, Georgia, serif;

  /* The colors of things on the mat are the same in light and dark. */
  --mat: #17493f;
  --sheet: #f0d9a6;
  --automatic: #e8962e;
  --weak: #cf3b32;
  --placed: #4d8fe0;
}

.app {
  display: grid;
  grid-template: "header header" auto "main aside" minmax(0, 1fr) / minmax(0, 1fr) auto;
  height: 100dvh;
  min-height: 34rem;
  background: light-dark(#f7f3ea, #191816);
}

.app > header {
  grid-area: header;
  display: flex;
  flex-wrap: wrap;
  align-items: center;
  gap: 0.5rem;
  padding: 0.6rem 1.25rem;
  border-bottom: 1px solid var(--border);
  background: var(--card);
}

h1 { display: flex; align-items: center; gap: 0.45em; margin: 0 auto 0 0; font-size: 1.35rem }
h1 img { width: 1.3em }
.commands { display: flex; align-items: center; gap: 0.25rem }

main {
  grid-area: main;
  display: grid;
  grid-template: auto minmax(0, 1fr) auto / minmax(0, 1fr);
  gap: 0.7rem;
  padding: 0.8rem 1.25rem;
}

.stage { container-type: size; display: grid; place-items: center }
.hint { margin: 0; color: var(--muted-foreground); text-align: center }

/* The toolbar is as wide as the mat below it, unless that would squeeze it. */
.toolbar {
  display: flex;
  flex-wrap: wrap;
  align-items: center;
  gap: 0.5rem 1.5rem;
  width: min(100%, max(57rem, (100dvh - 9.5rem) * 218 / 168));
  margin-inline: auto;
}

.tools { margin-right: auto }

.slider { display: flex; align-items: center; gap: 0.6rem }
.slider input { flex: 1; width: 7rem }
.slider output { min-width: 3.3em; font-variant-numeric: tabular-nums; white-space: nowrap }

aside {
  grid-area: aside;
  width: 19.5rem;
  overflow-y: auto;
  border-left: 1px solid var(--border);
  background: var(--card);
}

aside section { display: grid; gap: 0.6rem; padding: 1rem 1.25rem }
aside section + section { border-top: 1px solid var(--border) }
aside h2 { margin: 0; font-size: 1.1rem }
aside small { color: var(--muted-foreground) }

.help p { color: var(--foreground) }
.help dl.shortcuts { columns: 2 }

/* On a narrow screen, the panel goes under the sheet and the page scrolls. */
@media (max-width: 56rem) {
  .app { display: block; height: auto }
  .app > header { padding-inline: 0.75rem }
  main { grid-template-rows: none; padding-inline: 0.5rem }
  .stage { width: 100%; max-height: 88dvh; aspect-ratio: 218 / 168 }
  aside { width: auto; border-top: 1px solid var(--border); border-left: 0 }

  .toolbar { display: contents }
  .toolbar > * { order: 1; justify-self: center }
  .toolbar > .tools { order: 0; margin: 0 }
  .hint { order: 2 }
}

@media (max-width: 50rem) {
  h1 { flex: 1; font-size: 1rem }
  h1 img { display: none }
  .commands { order: 1; justify-content: space-between; width: 100%; gap: 0 }
  .commands button, .tools button { padding-inline: 0.5rem }
}

/* Five tools only fit across a phone with their icons above their names. */
@media (max-width: 27rem) {
  .tools button { flex-direction: column; gap: 0.1rem; height: auto; padding-block: 0.3rem }
}
