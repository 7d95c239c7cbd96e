// Draws the years, and the ink along them.
import ./controls { Controls }
import ./fan { Fan }
import ./quill { Quill }
import ./sheet
import ./strokes { Family, Inks }
import ./zoom { ZoomSlider }

// The slider is above the sheet, whose height changes as it's dragged.
pub view Timeline() {
  <ZoomSlider/>
  <div class="toolbar">
    <p>"Each stroke is a word that crowded the diary for a while. Touch one to read it."</p>
    <Controls/>
  </div>
  <Sheet/>
  if not sheet.blooms.is_empty() {
    <p class="key">
      "A stroke swells with its word’s share of the page, and deepens where the word flared. "
      "The buds around it are briefer obsessions from the same entries."
    </p>
  }
}

view Sheet() {
  live ticks = sheet.axis.ticks()

  <div id="sheet" class="sheet" tabindex="-1" class.has-fan={sheet.touched is not none}>
    <svg
      class="timeline"
      viewBox="0 0 {sheet.axis.width} {sheet.height}"
      role="group"
      aria-label="Timeline of obsessions"
    >
      <Inks/>
      <rect class="paper" width="100%" height="100%" role="presentation" on.click={sheet.fold()}/>
      for at, tick in @ticks key at {
        <line class="rule" class.year={tick.is_year} x1={tick.x} x2={tick.x} y2={sheet.height}/>
      }
      for bloom in sheet.blooms key bloom.host.obsession.id() { <Family bloom={bloom}/> }
    </svg>
    <svg class="dates" viewBox="0 0 {sheet.axis.width} 30" aria-hidden="true">
      for at, tick in @ticks key at { <text class="tick" x={tick.x} y="21">{tick.label}</text> }
    </svg>
    <Quill/>
    if sheet.blooms.is_empty() { <Blank/> }
    if sheet.touched is some((mark, hue)) { <Fan key={mark.obsession.id()} mark={mark} hue={hue}/> }
  </div>
}

view Blank() {
  <div class="blank">
    <h2>
      if zoom.shows_all {
        "No word has crowded these pages yet."
      } else {
        "No word crowded these months."
      }
    </h2>
    <p>
      "It has to take three times its usual share, and come up twice as often as usual, over several entries. The more you paste, the better the page knows what’s usual."
    </p>
  </div>
}
