// The cutting mat, with the sheet on it. The drawing's units are millimeters.
import ./hand
import ./input
import ./letters
import ./print
import ./printing
import ./repairs
import ./rules/bridge { Bridge }
import ./rules/geometry { Point, to_mm }
import ./rules/grid
import ./rules/outline
import ./rules/sheet { frame_width }
import ./rules/sponge
import ./rules/symmetry { Symmetry }
import ./toolbox
import ./typesetting
import ./workbench

const width = to_mm(grid.width)
const height = to_mm(grid.height)

// How much of the mat shows round the sheet.
const border = 9.0

fn point_of(event: PointerEvent) -> Point {
  scale = (width + 2.0 * border) / event.width
  Point.from_mm(event.x * scale - border, event.y * scale - border)
}

pub view Board() {
  <svg
    class="board tool-{toolbox.tool.name}"
    viewBox="{-border} {-border} {width + 2.0 * border} {height + 2.0 * border}"
    role="application"
    aria-label="The sheet. The arrow keys move the tool, and Space puts it down or lifts it."
    tabindex="0"
    on.keydown={input.key_down(event)}
    on.blur={input.release_keyboard()}
    on.pointerdown={input.pointer_down(event, point_of(event))}
    on.pointermove={input.pointer_move(event, point_of(event))}
    on.pointerup={input.pointer_up(event.id)}
    on.pointercancel={input.pointer_cancel(event.id)}
    on.pointerleave={hand.leave()}
  >
    <Mat/>
    if toolbox.tool == :dab { <print.Paper/> }
    <g class="stencil" class.lifted={printing.is_lifted}>
      <Sheet/>
      if toolbox.tool == :dab { <print.Smears/> } else { <Annotations/> }
    </g>
    if typesetting.is_preview_showing { <letters.Preview/> }
    <Cursor/>
  </svg>
}

view Mat() {
  <g class="mat" aria-hidden="true">
    for x in 0..=20 { <path class.major={x % 5 == 0} d="M{x * 10} -3V153"/> }
    for y in 0..=15 { <path class.major={y % 5 == 0} d="M-3 {y * 10}H203"/> }
    for x in 0..=20 { <text x={x * 10} y="-4.4">"{x}"</text> }
    for y in 0..=15 { <text x="-5.6" y={F64(y * 10) + 0.8}>"{y}"</text> }
  </g>
}

view Sheet() {
  live frame = to_mm(frame_width)

  <clipPath id="material"><path d={workbench.material_path} clip-rule="evenodd"/></clipPath>
  <path class="sheet-shadow" d={workbench.material_path} transform="translate(0.35 0.6)"/>
  <path class="sheet" d={workbench.material_path}/>
  <rect
    class="frame"
    x={@frame}
    y={@frame}
    width={width - 2.0 * @frame}
    height={height - 2.0 * @frame}
  />
}

view Annotations() {
  if not workbench.is_drafting { <repairs.Marks/> }
  <Bridges/>
  if not workbench.is_drafting { <repairs.Flags/> }
}

view Bridges() {
  for bridge in workbench.stencil.automatic key (bridge.from, bridge.to) {
    <Strip bridge={bridge} class="bridge automatic"/>
  }
  for i, bridge in workbench.stencil.placed key i {
    <Strip
      bridge={bridge}
      class="bridge placed"
      class.aimed-at={hand.bridge_to_take_off == bridge}
    />
  }
}

view Cursor() {
  if hand.bridge_to_place is some(bridge) { <Strip bridge={bridge} class="proposed"/> }
  if toolbox.tool == :bridge and hand.position is some(point) {
    <circle class="brush" cx={to_mm(point.x)} cy={to_mm(point.y)} r="0.8"/>
  }
  if toolbox.tool == :dab and hand.position is some(point) {
    <circle class="sponge" cx={to_mm(point.x)} cy={to_mm(point.y)} r={to_mm(sponge.radius)}/>
  }
  if toolbox.tool is :cut | :patch {
    <path class="guides" d={guides(toolbox.symmetry)}/>
    point = hand.position else return
    for i, repeat in toolbox.symmetry.copies([point]) key i {
      <circle
        class="brush"
        cx={to_mm(repeat[0].x)}
        cy={to_mm(repeat[0].y)}
        r={F64(toolbox.brush_mm) / 2.0}
      />
    }
  }
}

// Lines that show where the strokes are repeated.
fn guides(chosen: Symmetry) -> Text {
  top = Point { ..symmetry.center, y: 0 }
  match chosen {
    :single => ""
    :mirror => outline.line_through([top, Point { ..top, y: grid.height }])
    :sixfold =>
      chosen.copies([symmetry.center, top]).map(line => outline.line_through(line)).join("")
  }
}

// A tint over the part of the sheet that's a bridge.
view Strip(bridge: Bridge, ...line) {
  <line
    x1={to_mm(bridge.start().x)}
    y1={to_mm(bridge.start().y)}
    x2={to_mm(bridge.end().x)}
    y2={to_mm(bridge.end().y)}
    stroke-width={to_mm(workbench.stencil.width)}
    ...
  />
}
