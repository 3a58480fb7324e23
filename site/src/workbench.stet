// The design that's being worked on, and every change that can be made to it.
import storage
import extra/undo { History }
import ./rules/bridge { Bridge, Width }
import ./rules/brush { Brush, Effect }
import ./rules/design { Design }
import ./rules/geometry { Point }
import ./rules/lettering { Imprint, Lettering }
import ./rules/outline
import ./rules/patterns { Pattern }
import ./rules/weak_spots as weakness

const first_bridge_width: Width = 300

live saved = storage.slot("design", Design {}, on.outside_change: forget_the_past())
live saved_width = storage.slot<Width>("bridge-width", first_bridge_width)

// The owl takes a moment to cut, so it's only made on a visit that has nothing saved.
live design = @saved.found else Pattern.owl.design()

// Something was saved, but it can't be read, so the owl is shown in its place.
pub live is_design_lost = @saved.found is none and @saved.is_unreadable

// A design, and the letters that were cut or patched in the step that led to it, if any were.
pub type Version { design: Design, imprint: Imprint? }

pub var history = History<Version>.new(max_steps: 200)
var latest_imprint: Imprint? = none

// How many times another tab has changed the design.
pub var outside_changes = 0

// A gesture works on a copy, so that one that's interrupted leaves nothing behind.
var draft: Design? = none

pub live bridge_width: Width = @saved_width.value
pub live is_drafting = @draft is not none

live settled = @design.stencil(@bridge_width)
pub live stencil = if @draft is some(draft) { draft.stencil(@bridge_width) } else { @settled }
pub live outlines = outline.outlines_of(@stencil.sheet)
pub live material_path = outline.material_path(@outlines)

// These take longer to find, so they wait for the end of a gesture.
pub live weak_spots = weakness.weak_spots_of(@settled)

pub fn set_bridge_width(width: Width) { @saved_width.set(width) }

pub fn begin_draft() { @draft = @design }

pub fn draw(brush: Brush, lines: [List<Point>]) {
  if edit @draft is some(draft) { draft.draw(brush, lines) }
}

// Starts the draft afresh, with one bridge taken off and another placed. Either may be none.
pub fn swap_bridge(taken_off: Bridge?, placed: Bridge?) {
  if @draft is none { return }
  var changed = copy @design
  if taken_off is some(bridge) { changed.take_off(bridge) }
  if placed is some(bridge) { changed.place(@stencil.pieces, bridge) }
  @draft = changed
}

pub fn keep_draft() {
  finished = @draft.take() else return
  if finished.differs_from(@design) { change_to(finished) }
}

pub fn drop_draft() { @draft = none }

pub fn draw_letters(letters: Lettering, effect: Effect, middle: Point) {
  var changed = copy @design
  letters.draw(edit changed, effect, middle)
  if changed.differs_from(@design) { change_to(changed, imprint: letters.imprint_at(middle)) }
}

pub fn strengthen(spot: weakness.WeakSpot) {
  var changed = copy @design
  weakness.strengthen(edit changed, [spot], @bridge_width)
  change_to(changed)
}

pub fn strengthen_all() {
  var changed = copy @design
  weakness.strengthen_all(edit changed, @bridge_width)
  change_to(changed)
}

// A tab that the browser had frozen may not have heard of another's change.
pub fn catch_up() { @saved.read_again() }

pub fn holds_own_work() -> Bool { patterns.is_own_work(@design) }

// This is the only way for another file to put a whole design in this one's place.
pub fn replace_design(design: Design) { change_to(design) }

// Every change is one step for Undo, unless it changes nothing.
fn change_to(take changed: Design, imprint: Imprint? = none) {
  changed.tidy()
  if changed != @design { record(changed, imprint) }
}

fn record(changed: Design, imprint: Imprint?) {
  // A bridge that has gone is forgotten by now, so no later cut can bring it back.
  proved require changed.is_tidy()

  @history.record(current_version())
  go_to(Version { design: changed, imprint })
}

pub fn undo() {
  var version = current_version()
  if @history.undo(edit version) { go_to(version) }
}

// Returns the lettering that it put back, if the step was one of lettering.
pub fn redo() -> Imprint? {
  var version = current_version()
  if not @history.redo(edit version) { return none }
  go_to(version)
  version.imprint
}

fn current_version() -> Version { Version { design: @design, imprint: @latest_imprint } }

fn go_to(version: Version) {
  @saved.set(version.design)
  @latest_imprint = version.imprint
}

// Another tab has changed the design. An old step or draft from this one would erase that work.
fn forget_the_past() {
  @history.clear()
  @latest_imprint = none
  @draft = none
  @outside_changes += 1
}
