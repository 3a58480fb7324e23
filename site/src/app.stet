// Holes That Hold Together: cut freehand holes in a sheet, and bridges keep it in one piece.
import browser
import icons { Icon }
import widgets/menus
import widgets/toasts
import ./board { Board }
import ./hand
import ./panel
import ./repairs { Repairs }
import ./rules/cutting_file
import ./rules/design { Design }
import ./rules/patterns { Pattern }
import ./toolbar { Toolbar }
import ./workbench

fn undo() {
  hand.cancel()
  workbench.undo()
}

fn redo() {
  hand.cancel()
  workbench.redo()
}

fn start_from(design: Design) {
  hand.choose(:cut)
  workbench.change_to(design)
}

fn save() {
  hand.cancel()
  if workbench.outlines.is_empty() {
    return toasts.show("There's nothing to save yet. Cut a hole first.")
  }

  Files.download(File([cutting_file.text_of(workbench.stencil)], cutting_file.name))

  saved = "Saved {cutting_file.name}. Cut or print it at 100%."
  left = workbench.weak_spots.size
  if left == 0 { return toasts.show(saved, kind: :success) }
  toasts.show("{saved} It still has {left.with_noun("weak spot")}.", kind: :warning)
}

view Page() {
  <div class="app" on.keydown.escape={hand.cancel()}>
    <header>
      <h1>"Holes That Hold Together"</h1>
      <button class="ghost" disabled={not workbench.history.can_undo()} on.click={undo()}>
        <Icon name={icons.undo_2}/>"Undo"
      </button>
      <button class="ghost" disabled={not workbench.history.can_redo()} on.click={redo()}>
        <Icon name={icons.redo_2}/>"Redo"
      </button>
      <button class="ghost" on.click={start_from(Design {})}>
        <Icon name={icons.file}/>"Blank sheet"
      </button>
      <menus.Menu class="ghost">
        view label() { <Icon name={icons.shapes}/>"Examples" }
        for pattern in Pattern.all {
          <menus.MenuItem on.click={start_from(pattern.design())}>{pattern.label}</menus.MenuItem>
        }
      </menus.Menu>
      <button class="primary" on.click={save()}>
        <Icon name={icons.download}/>"Save outlines"
      </button>
    </header>
    <main>
      <Toolbar/>
      <div class="stage"><Board/></div>
      <p class="hint">{hand.tool.hint}</p>
    </main>
    <aside>
      <panel.Counter/>
      <panel.Bridges/>
      <Repairs/>
    </aside>
    <toasts.ToastList/>
  </div>
}
