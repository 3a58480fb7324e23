// The Letters tool's controls, and its preview on the sheet.
import ./rules/geometry { to_mm }
import ./rules/lettering { Spacing }
import ./rules/outline
import ./typesetting

// `children` is the Brush, which this tool shares with others.
pub view Controls(children: view()) {
  <Spacings/>
  <div class="lettering">
    <textarea
      aria-label="Words"
      placeholder="Type your words"
      maxlength={typesetting.most_characters}
      autocapitalize="characters"
      autocomplete="off"
      spellcheck="false"
      value={typesetting.typed}
      on.input={typesetting.set_typed(value)}
    ></textarea>
    <div class="sizes">
      <div class="slider height">
        <label for="height">"Height"</label>
        <input
          id="height"
          type="range"
          min={lettering.least_height_mm}
          max={lettering.most_height_mm}
          value={typesetting.height_mm}
          on.input={typesetting.set_height(value)}
        />
        <output for="height">"{typesetting.height_mm} mm"</output>
        <button disabled={typesetting.preview.letters.is_empty()} on.click={typesetting.fit()}>
          "Fit"
        </button>
      </div>
      children()
    </div>
    <div class="outcome">
      <DrawButtons/>
      <div class="status-lines" role="status">
        if typesetting.is_preview_hidden {
          <p class="muted">"Edit or move the words to use them again."</p>
        }
        if typesetting.preview.unknown is some(name) { <p class="danger">"Can't cut {name}"</p> }
        if typesetting.is_preview_showing and not typesetting.fits {
          <p class="danger">"The letters don't fit here"</p>
        }
      </div>
    </div>
  </div>
}

view Spacings() {
  // Choosing a spacing never changes the design, since every change to that is saved.
  claim never uses Storage.set

  <div class="spacing">
    <span id="spacing">"Spacing"</span>
    <div class="segmented" role="group" aria-labelledby="spacing">
      for spacing in Spacing.all {
        <button
          aria-pressed={typesetting.spacing == spacing}
          on.click={typesetting.set_spacing(spacing)}
        >
          {spacing.label}
        </button>
      }
    </div>
  </div>
}

pub view DrawButtons() {
  <button class="primary" disabled={not typesetting.can_draw} on.click={typesetting.draw(:cut)}>
    "Cut letters"
  </button>
  <button disabled={not typesetting.can_draw} on.click={typesetting.draw(:patch)}>
    "Patch letters"
  </button>
}

pub view Preview() {
  <g
    class="preview"
    class.misfit={not typesetting.fits}
    transform="translate({to_mm(typesetting.middle.x)} {to_mm(typesetting.middle.y)})"
    stroke-width={to_mm(typesetting.preview.style.thickness())}
  >
    for i, letter in typesetting.preview.letters key i {
      // The "h0" gives a line of one point its round dot.
      <path
        transform="translate({to_mm(letter.x)} {to_mm(letter.y)})"
        d={letter.lines.map(line => "{outline.line_through(line)}h0").join("")}
      />
    }
  </g>
}
