// The tools, and the settings of the one that's in hand.
import icons { Icon }
import ./hand { Tool }
import ./letters
import ./print
import ./rules/symmetry { Symmetry }

pub view Toolbar() {
  <div class="toolbar">
    <div class="segmented tools" role="group" aria-label="Tool">
      for tool in Tool.all {
        <button aria-pressed={hand.tool == tool} on.click={hand.choose(tool)}>
          match tool {
            :cut => <Icon name={icons.scissors}/>
            :bridge => <Icon name={icons.link}/>
            :letters => <Icon name={icons.case_upper}/>
            :dab => <Icon name={icons.paint_bucket}/>
            :patch => <Icon name={icons.bandage}/>
          }
          {tool.label}
        </button>
      }
    </div>
    if hand.tool is :cut | :patch {
      <BrushSlider/>
      <Symmetries/>
    }
    if hand.tool == :letters { <letters.Controls><BrushSlider/></letters.Controls> }
    if hand.tool == :dab { <print.Controls/> }
  </div>
}

view BrushSlider() {
  <div class="slider">
    <label for="brush">"Brush"</label>
    <input
      id="brush"
      type="range"
      min={hand.least_brush_mm}
      max={hand.most_brush_mm}
      value={hand.brush_mm}
      on.input={hand.set_brush_mm(value)}
    />
    <output for="brush">"{hand.brush_mm} mm"</output>
  </div>
}

view Symmetries() {
  <div class="segmented" role="group" aria-label="Symmetry">
    for symmetry in Symmetry.all {
      <button aria-pressed={hand.symmetry == symmetry} on.click={hand.set_symmetry(symmetry)}>
        {symmetry.label}
      </button>
    }
  </div>
}
