// The tools, and the settings of the one that's in hand.
import icons { Icon }
import ./commands
import ./hand
import ./letters
import ./print
import ./rules/symmetry { Symmetry }
import ./toolbox { Tool }

pub view Toolbar() {
  <div class="toolbar">
    <div class="segmented tools" role="group" aria-label="Tool">
      for tool in Tool.all {
        <button aria-pressed={toolbox.tool == tool} on.click={hand.choose(tool)}>
          match tool {
            :cut => <Icon name={icons.scissors}/>
            :bridge => <Icon name={icons.link}/>
            :letters => <Icon name={icons.case_upper}/>
            :dab => <Icon name={icons.paint_bucket}/>
            :patch => <Icon name={icons.bandage}/>
          }
          {tool.label}
        </button>
      }
    </div>
    if toolbox.tool is :cut | :patch {
      <BrushSlider/>
      <Symmetries/>
    }
    if toolbox.tool == :letters { <letters.Controls><BrushSlider/></letters.Controls> }
    if toolbox.tool == :dab { <print.Controls/> }
  </div>
}

view BrushSlider() {
  <div class="slider">
    <label for="brush">"Brush"</label>
    <input
      id="brush"
      type="range"
      min={toolbox.least_brush_mm}
      max={toolbox.most_brush_mm}
      value={toolbox.brush_mm}
      on.input={commands.set_brush_mm(value)}
    />
    <output for="brush">"{toolbox.brush_mm} mm"</output>
  </div>
}

view Symmetries() {
  <div class="segmented" role="group" aria-label="Symmetry">
    for symmetry in Symmetry.all {
      <button aria-pressed={toolbox.symmetry == symmetry} on.click={toolbox.set_symmetry(symmetry)}>
        {symmetry.label}
      </button>
    }
  </div>
}
