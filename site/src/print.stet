// What the test print looks like, and its controls.
import ./printing
import ./rules/geometry { to_mm }
import ./rules/grid
import ./rules/outline
import ./rules/sponge { Paint }
import ./workbench

// The paper, with the paint that went through the holes.
pub view Paper() {
  var face = sponge.face()

  <defs>
    <path id="sponge" d={@face} fill-rule="evenodd"/>
    <clipPath id="holes"><path d={outline.path_of(workbench.outlines)}/></clipPath>
  </defs>
  <rect
    class="paper"
    x="-2"
    y="-2"
    width={to_mm(grid.width) + 4.0}
    height={to_mm(grid.height) + 4.0}
  />
  <g class="print" clip-path="url(#holes)"><Dabs/></g>
}

// The paint that the stencil kept off the paper.
pub view Smears() {
  <g class="smears" clip-path="url(#material)"><Dabs/></g>
}

view Dabs() {
  for dab in printing.dabs {
    <use
      href="#sponge"
      transform="translate({to_mm(dab.center.x)} {to_mm(dab.center.y)}) rotate({dab.turn})"
      fill="hsl({dab.hue()} {dab.paint.saturation}% {dab.paint.lightness}%)"
      fill-opacity="0.62"
    />
  }
}

pub view Controls() {
  <div class="paints" role="group" aria-label="Paint">
    for paint in Paint.all {
      <button
        class="plain paint-{paint.name}"
        aria-label={paint.label}
        aria-pressed={printing.paint == paint}
        style.background-color="hsl({paint.hue} {paint.saturation}% {paint.lightness}%)"
        on.click={printing.set_paint(paint)}
      ></button>
    }
  </div>
  <div class="actions">
    <button on.click={printing.dab_all_over()}>"Dab all over"</button>
    <button on.click={printing.clear()}>"Fresh paper"</button>
  </div>
}
