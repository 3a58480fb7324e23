// The weak spots, as a list in the side panel and as marks on the sheet.
import icons { Icon }
import ./hand
import ./rules/geometry { to_mm }
import ./rules/necks { Neck }
import ./rules/outline
import ./rules/slivers { Sliver }
import ./rules/weak_spots { WeakSpot }
import ./workbench

// The row that has the pointer or the focus. The sheet shows what would be done to its spot.
var previewed: Int? = none

// A row that's removed never hears the pointer or the focus leave it.
task end_preview_with_its_row {
  restart on workbench.weak_spots.size

  if @previewed is some(index) and index >= workbench.weak_spots.size { @previewed = none }
}

fn strengthen(spot: WeakSpot) {
  hand.finish()

  // The stroke that has just ended may have changed the spot.
  if workbench.weak_spots.has(spot) { workbench.strengthen(spot) }
}

fn strengthen_all() {
  hand.finish()
  workbench.strengthen_all()
}

pub view Repairs() {
  <section class="repairs" tabindex="-1">
    <header>
      <h2>"Weak spots"</h2>
      if workbench.weak_spots.size > 1 {
        <button class="small" on.click={strengthen_all()}>"Strengthen all"</button>
      }
    </header>
    if workbench.weak_spots.is_empty() {
      <p class="sturdy">
        <Icon name={icons.circle_check}/>"No weak spots found."
      </p>
    } else {
      <ol>
        for i, spot in workbench.weak_spots key i { <Row index={i} spot={spot}/> }
      </ol>
    }
  </section>
}

view Row(index: Int, spot: WeakSpot) {
  live words = match spot {
    :neck(neck) => ("Thin neck", "{to_mm(max(neck.width, 10)).to_fixed(1)} mm wide", "Widen")
    :tongue(tongue) => ("Floppy tongue", "{to_mm(tongue.reach).to_fixed(0)} mm long", "Brace")
    :sliver(sliver) => ("Thin sliver", "{to_mm(sliver.reach).to_fixed(0)} mm long", "Widen")
  }

  <li on.pointerenter={@previewed = index} on.pointerleave={@previewed = none}>
    <span class="tag">"{index + 1}"</span>
    <div>{@words.0}<small>{@words.1}</small></div>
    <button
      class="small"
      aria-label="{@words.2} spot {index + 1}"
      disabled={spot is :tongue(tongue) and tongue.brace is none}
      on.focus={@previewed = index}
      on.blur={@previewed = none}
      on.click={
        @previewed = none
        strengthen(spot)
      }
    >
      {@words.2}
    </button>
  </li>
}

// The tints are clipped to the material, which keeps them out of any holes in a tongue.
pub view Marks() {
  for i, spot in workbench.weak_spots key i {
    <g class="mark" class.previewed={@previewed == i}><Mark spot={spot}/></g>
  }
}

view Mark(spot: WeakSpot) {
  live width = to_mm(workbench.bridge_width)

  match spot {
    :neck(Neck { middles, .. }) | :sliver(Sliver { middles, .. }) => {
      dots = middles.map(middle => "{outline.line_through([middle])}h0").join("")
      <path class="neck" d={dots} stroke-width={@width} clip-path="url(#material)"/>
      <path class="repair patch" d={dots} stroke-width={@width}/>
    }
    :tongue(tongue) => {
      <path class="tongue" d="{outline.line_through(tongue.edge)}Z" clip-path="url(#material)"/>
      if tongue.brace is some(brace) {
        <path
          class="repair"
          d={outline.line_through([brace.start(), brace.end()])}
          stroke-width={@width}
        />
      }
    }
  }
}

// Each spot's number, on a flag that points at it.
pub view Flags() {
  for i, spot in workbench.weak_spots key i {
    at = match spot {
      :neck(neck) => neck.center
      :tongue(tongue) => tongue.tip
      :sliver(sliver) => sliver.tip
    }
    <g class="flag" transform="translate({to_mm(at.x)} {to_mm(at.y)})">
      <path d="M0 0L-2 -3.3A2.6 2.6 0 1 1 2 -3.3Z"/>
      <text y="-3.9">"{i + 1}"</text>
    </g>
  }
}
