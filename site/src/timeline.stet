// Draws the years, and the ink along them.
import ./controls { Controls }
import ./fan { Fan }
import ./ink
import ./layout { Bloom, Mark }
import ./quill { Quill }
import ./sheet
import ./wording
import ./zoom { ZoomSlider }

// The slider is above the sheet, whose height changes as it's dragged.
pub view Timeline() {
  <ZoomSlider/>
  <div class="toolbar">
    <p>"Each stroke is a word that crowded the diary for a while. Touch one to read it."</p>
    <Controls/>
  </div>
  <Sheet/>
}

view Sheet() {
  <div class="sheet" class.has-fan={sheet.touched is not none}>
    <svg
      class="timeline"
      viewBox="0 0 {sheet.axis.width} {sheet.height}"
      role="group"
      aria-label="Timeline of obsessions"
    >
      <Inks/>
      <rect class="paper" width="100%" height="100%" role="presentation" on.click={sheet.fold()}/>
      for tick in sheet.axis.ticks() key tick.x.to_fixed(0) {
        <g class="tick" class.year={tick.is_year}>
          <line x1={tick.x} x2={tick.x} y1="8" y2={sheet.height}/>
          <text x={tick.x + 6.0} y="22">{tick.label}</text>
        </g>
      }
      for bloom in sheet.blooms key bloom.host.obsession.id() { <Family bloom={bloom}/> }
    </svg>
    <Quill/>
    if sheet.blooms.is_empty() { <Blank/> }
    if sheet.touched is some((mark, hue)) { <Fan key={mark.obsession.id()} mark={mark} hue={hue}/> }
  </div>
}

view Blank() {
  <div class="blank">
    <h2>
      if zoom.shows_all {
        "No word has crowded these pages yet."
      } else {
        "No word crowded these months."
      }
    </h2>
    <p>
      "It has to take three times its usual share, over several entries. The more you paste, the better the page knows what’s usual."
    </p>
  </div>
}

// Each ink fades as the quill runs dry. Noise roughens its edges, as the grain of paper does.
view Inks() {
  <defs>
    for hue in 0..layout.hues {
      <linearGradient id="fade-{hue}" class="ink-{hue}">
        <stop offset="0.55" stop-opacity="0.95"/>
        <stop offset="1" stop-opacity="0.4"/>
      </linearGradient>
    }
    <filter id="grain" x="-30%" y="-60%" width="160%" height="220%">
      <feTurbulence type="fractalNoise" baseFrequency="0.22" numOctaves="2" seed="4"/>
      <feDisplacementMap in="SourceGraphic" scale="1.8" xChannelSelector="R" yChannelSelector="G"/>
      <feGaussianBlur stdDeviation="0.35"/>
    </filter>
    <filter id="seep" x="-60%" y="-60%" width="220%" height="220%">
      <feTurbulence type="fractalNoise" baseFrequency="0.035" numOctaves="4" seed="9"/>
      <feDisplacementMap in="SourceGraphic" scale="22" xChannelSelector="R" yChannelSelector="G"/>
      <feGaussianBlur stdDeviation="0.7"/>
    </filter>
  </defs>
}

view Family(bloom: Bloom) {
  <g class="family ink-{bloom.hue}" fill="url(#fade-{bloom.hue})">
    host = bloom.host.stroke
    if not bloom.guests.is_empty() {
      <rect
        class="wash"
        class.waiting={quill.drawn(bloom.host.obsession.id()) == 0.0}
        x={host.left}
        y={bloom.box.y}
        width={host.right - host.left}
        height={bloom.box.height}
        rx="70"
        ry={bloom.box.height / 2.0}
      />
    }
    <Ink mark={bloom.host}/>
    for guest in bloom.guests key guest.obsession.id() {
      <path
        class="stem"
        class.waiting={quill.drawn(guest.obsession.id()) == 0.0}
        d={ink.stem(host, guest.stroke)}
      />
      <Ink mark={guest}/>
    }
  </g>
}

view Ink(mark: Mark) {
  live id = mark.obsession.id()
  live drawn = quill.drawn(@id)
  live outline = mark.stroke.outline()

  <g
    class="mark"
    class.waiting={@drawn == 0.0}
    class.unfinished={@drawn < 1.0}
    data-id={@id}
    role="button"
    tabindex="0"
    aria-label={wording.title(mark.obsession)}
    aria-expanded={sheet.is_touched(@id)}
    on.click={sheet.touch(@id)}
    on.keydown.enter={sheet.touch(@id)}
    on.keydown.space.prevent={sheet.touch(@id)}
  >
    <rect
      class="reach"
      x={mark.box.x}
      y={mark.box.y}
      width={mark.box.width}
      height={mark.box.height}
      rx="14"
    />
    <path class="bleed" d={@outline}/>
    <g class="wet" style.--undrawn="{100.0 - 100.0 * @drawn}%">
      <path class="stroke" d={@outline}/>
      for at, flare in mark.obsession.flares key at {
        pool = mark.stroke.pool(sheet.axis.x(flare.from), sheet.axis.x(flare.to))
        <ellipse
          class="flare"
          cx={pool.center.x}
          cy={pool.center.y}
          rx={pool.radius_x}
          ry={pool.radius_y}
        />
      }
    </g>
    <Name mark={mark}/>
  </g>
}

// A name's width is only estimated, so it's anchored at the end that meets its stroke.
view Name(mark: Mark) {
  box = mark.label
  is_before = box.x + box.width <= mark.stroke.left + 0.5

  <text
    x={if is_before { box.x + box.width - 4.0 } else { box.x + 5.0 }}
    y={box.y + box.height * 0.7}
    text-anchor={if is_before { "end" } else { "start" }}
    font-size={mark.role.font_size}
  >
    {mark.obsession.label}
  </text>
}
