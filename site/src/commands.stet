// What the keyboard's shortcuts do, and the controls that do the same.
import browser
import widgets/dialog
import widgets/shortcuts { Command }
import widgets/toasts
import ./hand
import ./rules/cutting_file
import ./rules/design { Design }
import ./toolbox { Tool }
import ./typesetting
import ./workbench

pub type Action = choose(Tool) | resize_brush(Int) | cancel | undo | redo | save | show_help

pub var is_help_open = false

// This isn't a const, since the claims in app.stet couldn't then be proved past its keys' `where`.
pub fn list() -> List<Command<Action>> {
  [
    Command { id: Action.choose(:cut), label: "Cut", keys: "c" },
    Command { id: Action.choose(:patch), label: "Patch", keys: "p" },
    Command { id: Action.choose(:bridge), label: "Bridge", keys: "b" },
    Command { id: Action.choose(:letters), label: "Letters", keys: "l" },
    Command { id: Action.choose(:dab), label: "Test dab", keys: "t" },
    Command { id: Action.resize_brush(-1), label: "Smaller brush", keys: "[" },
    Command { id: Action.resize_brush(1), label: "Larger brush", keys: "]" },
    Command { id: Action.cancel, label: "Drop this stroke", keys: "escape" },
    Command { id: Action.undo, label: "Undo", keys: "mod+z" },
    Command { id: Action.redo, label: "Redo", keys: "mod+shift+z" },
    Command { id: Action.save, label: "Save outlines", keys: "mod+s" },
    Command { id: Action.show_help, label: "Help", keys: "?" },
  ]
}

pub fn run(chosen: Action) {
  match chosen {
    :choose(tool) => hand.choose(tool)
    :resize_brush(step) => set_brush_mm(toolbox.brush_mm + step)
    :cancel => drop_stroke()
    :undo => undo()
    :redo => redo()
    :save => save()
    :show_help => show_help()
  }
}

pub fn set_brush_mm(width: Int) {
  toolbox.set_brush_mm(width)
  typesetting.follow_brush()
}

// Escape has a function of its own so that the claim in app.stet can let it drop a stroke, without
// letting off every other shortcut in `run`.
pub fn drop_stroke() { hand.cancel() }

// In the middle of a stroke, that stroke is the thing to take back.
pub fn undo() {
  was_drafting = workbench.is_drafting
  hand.cancel()
  if was_drafting { return }
  workbench.undo()
  typesetting.show_again()
}

// A stroke that's under way is the latest change, so there's nothing after it to redo.
pub fn redo() {
  if workbench.is_drafting { return }
  if workbench.redo() is some(imprint) { typesetting.hide_if_same_as(imprint) }
}

pub fn show_help() {
  hand.finish()
  @is_help_open = true
}

pub fn close_help() { @is_help_open = false }

// The question is about the design as it was then, so it lapses if another tab changes that.
var changes_when_asked = 0
live is_question_stale = workbench.outside_changes != @changes_when_asked

pub action start_from(design: Design) {
  skip if running

  workbench.catch_up()

  // A stroke that's under way is work too.
  hand.finish()
  if workbench.holds_own_work() {
    @changes_when_asked = workbench.outside_changes
    is_agreed = await dialog.confirm(
      "Replace your design?",
      detail: "Only one design is kept. Undo can bring yours back, but not once the page is closed or reloaded.",
      accept: "Replace",
      decline: "Keep it",
      is_destructive: true,
    )

    workbench.catch_up()
    if not is_agreed or @is_question_stale { return }
  }

  hand.choose(:cut)
  workbench.replace_design(design)
}

task withdraw_the_question {
  run while @is_question_stale

  start_from.stop()
}

pub fn save() {
  hand.finish()
  preview_note = if typesetting.is_preview_showing {
    " The preview isn't saved, only what you've cut or patched."
  } else {
    ""
  }

  if workbench.outlines.is_empty() {
    return toasts.show("There's nothing to save yet. Cut a hole first.{preview_note}")
  }

  Files.download(File([cutting_file.text_of(workbench.stencil)], cutting_file.name))

  saved = "Saved {cutting_file.name}. Cut or print it at 100%."
  left = workbench.weak_spots.size
  weak = if left > 0 { " It still has {left.with_noun("weak spot")}." } else { "" }
  warnings = "{weak}{preview_note}"
  toasts.show("{saved}{warnings}", kind: if warnings.is_empty() { :success } else { :warning })
}
