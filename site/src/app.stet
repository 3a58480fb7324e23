// Holes That Hold Together: cut freehand holes in a sheet, and bridges keep it in one piece.
import icons { Icon }
import widgets/dialog
import widgets/menus
import widgets/shortcuts
import widgets/toasts
import widgets/tooltips
import ./board { Board }
import ./commands
import ./hand
import ./input { Overlay }
import ./letters
import ./panel
import ./repairs { Repairs }
import ./rules/design { Design }
import ./rules/letter { Letter }
import ./rules/patterns { Pattern }
import ./toolbar { Toolbar }
import ./toolbox
import ./workbench

// A stroke that's dropped is gone for good. So only Escape, Undo and a touch that's interrupted, by
// the browser or by a pinch, may drop one.
claim never uses workbench.drop_draft except [commands.drop_stroke, commands.undo, input.interrupt]

// A stroke never goes on with a different tool.
claim never uses toolbox.set_tool except [hand.choose]

// Only one design is kept, so the person's own work is never replaced unless they agree to it.
claim before workbench.replace_design(_) {
  workbench.holds_own_work returned false or dialog.confirm returned true
}

// Lettering only gets onto the sheet by way of Cut letters and Patch letters.
claim never uses Letter.lines_at except [letters.DrawButtons]

// The notice goes when this stops, which is as soon as the design changes.
task tell_of_a_lost_design {
  run while workbench.is_design_lost

  _ = await toasts.show_with_button(
    "Your saved design couldn't be read, so this is an example.",
    "OK",
    kind: :warning,
    duration: 0s,
  )
}

view Page() {
  var listener = shortcuts.Listener()

  <div
    class="app"
    on.keydown={if @listener.press(event, commands.list()) is some(chosen) { commands.run(chosen) }}
  >
    <Header/>
    <main>
      <Toolbar/>
      <div class="stage"><Board/></div>
      <p class="hint">{toolbox.tool.hint}</p>
    </main>
    <aside>
      <panel.Counter/>
      <panel.Bridges/>
      <Repairs/>
    </aside>
    <Overlay>
      if commands.is_help_open { <Help/> }
      <dialog.ConfirmDialog/>
      <toasts.ToastList/>
    </Overlay>
    <tooltips.Tooltips/>
  </div>
}

view Header() {
  <header>
    <h1><img src="/icon.svg" alt=""/>"Holes That Hold Together"</h1>
    <div class="commands">
      <button
        class="ghost icon"
        aria-label="Undo"
        data-tip="Undo"
        disabled={not workbench.history.can_undo()}
        on.click={commands.undo()}
      >
        <Icon name={icons.undo_2}/>
      </button>
      <button
        class="ghost icon"
        aria-label="Redo"
        data-tip="Redo"
        disabled={not workbench.history.can_redo()}
        on.click={commands.redo()}
      >
        <Icon name={icons.redo_2}/>
      </button>
      <button class="ghost" on.click={commands.start_from(Design {})}>
        <Icon name={icons.file}/>"Blank sheet"
      </button>
      <Overlay>
        <menus.Menu class="ghost">
          view label() { <Icon name={icons.shapes}/>"Examples" }
          for pattern in Pattern.all {
            <menus.MenuItem on.click={commands.start_from(pattern.design())}>
              {pattern.label}
            </menus.MenuItem>
          }
        </menus.Menu>
      </Overlay>
      <button class="ghost icon" aria-label="Help" data-tip="Help" on.click={commands.show_help()}>
        <Icon name={icons.circle_question_mark}/>
      </button>
    </div>
    <button class="primary" on.click={commands.save()}>
      <Icon name={icons.download}/>"Save outlines"
    </button>
  </header>
}

view Help() {
  <dialog.Dialog aria-label="Help" class="help" on.close={commands.close_help()}>
    <h2>"How it holds together"</h2>
    <p>
      "Whatever you cut, the sheet stays in one piece. Each island gets the shortest bridge there is, in orange, unless you place a blue one of your own. "
      "The frame outside the dashed line can't be cut, and crumbs of under about 4 mm² go out with the waste."
    </p>
    <p>"The sheet is 200 by 150 mm. Your design is kept in this browser."</p>
    <h3>"Keys"</h3>
    <p>
      "On the sheet, the arrows move the tool by 2 mm, or 10 mm with Shift, or 0.5 mm with Alt. Space puts it down or lifts it. "
      "With Letters, the arrows move the preview."
    </p>
    <shortcuts.Sheet commands={commands.list()}/>
    <footer><button class="primary" on.click={commands.close_help()}>"Close"</button></footer>
  </dialog.Dialog>
}
