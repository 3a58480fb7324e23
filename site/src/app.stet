// Holes That Hold Together: cut freehand holes in a sheet, and bridges keep it in one piece.
import ./board { Board }
import ./hand
import ./panel
import ./toolbar { Toolbar }

view Page() {
  <div class="app" on.keydown.escape={hand.cancel()}>
    <header>
      <h1>"Holes That Hold Together"</h1>
    </header>
    <main>
      <Toolbar/>
      <div class="stage"><Board/></div>
      <p class="hint">{hand.tool.hint}</p>
    </main>
    <aside>
      <panel.Counter/>
      <panel.Bridges/>
    </aside>
  </div>
}
