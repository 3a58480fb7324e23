// The side panel, which says what state the stencil is in.
import ./rules/bridge
import ./rules/geometry { to_mm }
import ./rules/outline
import ./workbench

pub view Counter() {
  live area = outline.area_left(workbench.outlines)

  // Rounding down means that only an uncut sheet shows 100%.
  live percent = (1000.0 * @area / outline.sheet_area).floor() / 10.0

  <section class="counter" aria-label="Sheet left">
    <p><strong>"{@percent.to_fixed(1)}%"</strong>" of the sheet is left, in one piece"</p>
    <div class="gauge"><div style.width="{@percent}%"></div></div>
    <small>"{(@area / 100.0).floor()} of {outline.sheet_area / 100.0} cm²"</small>
  </section>
}

pub view Bridges() {
  live islands = workbench.stencil.island_count()

  <section class="bridges">
    <h2>"Bridges"</h2>
    <ul class="legend">
      <li>{@islands.with_noun("island")}</li>
      <li class="automatic">"{workbench.stencil.automatic.size} automatic"</li>
      <li class="placed">"{workbench.stencil.placed.size} yours"</li>
    </ul>
    <div class="slider">
      <label for="bridge-width">"Width"</label>
      <input
        id="bridge-width"
        type="range"
        min={to_mm(bridge.least_width)}
        max={to_mm(bridge.most_width)}
        step="0.5"
        value={to_mm(workbench.bridge_width)}
        on.input={workbench.set_bridge_width(bridge.Width.of(geometry.from_mm(value)) else return)}
      />
      <output for="bridge-width">"{to_mm(workbench.bridge_width)} mm"</output>
    </div>
  </section>
}
