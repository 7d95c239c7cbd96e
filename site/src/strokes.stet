// Draws a family of strokes, each of which can be touched.
import ./ink
import ./layout { Bloom, Mark }
import ./quill
import ./sheet
import ./wording

// Each ink fades as the quill runs dry. Noise roughens its edges, as the grain of paper does.
pub view Inks() {
  <defs>
    for hue in 0..layout.hues {
      <linearGradient id="fade-{hue}" class="ink-{hue}">
        <stop offset="0.55" stop-opacity="0.95"/>
        <stop offset="1" stop-opacity="0.4"/>
      </linearGradient>
    }
    <filter id="grain" x="-30%" y="-60%" width="160%" height="220%">
      <feTurbulence type="fractalNoise" baseFrequency="0.22" numOctaves="2" seed="4"/>
      <feDisplacementMap in="SourceGraphic" scale="1.8" xChannelSelector="R" yChannelSelector="G"/>
      <feGaussianBlur stdDeviation="0.35"/>
    </filter>
    <filter id="seep" x="-60%" y="-60%" width="220%" height="220%">
      <feTurbulence type="fractalNoise" baseFrequency="0.035" numOctaves="4" seed="9"/>
      <feDisplacementMap in="SourceGraphic" scale="22" xChannelSelector="R" yChannelSelector="G"/>
      <feGaussianBlur stdDeviation="0.7"/>
    </filter>
  </defs>
}

pub view Family(bloom: Bloom) {
  <g class="family ink-{bloom.hue}" fill="url(#fade-{bloom.hue})">
    host = bloom.host.stroke
    if not bloom.guests.is_empty() {
      <rect
        class="wash"
        class.waiting={quill.drawn(bloom.host.obsession.id()) == 0.0}
        x={host.left}
        y={bloom.box.y}
        width={host.right - host.left}
        height={bloom.box.height}
        rx="70"
        ry={bloom.box.height / 2.0}
      />
    }
    <Ink mark={bloom.host}/>
    for guest in bloom.guests key guest.obsession.id() {
      <path
        class="stem"
        class.waiting={quill.drawn(guest.obsession.id()) == 0.0}
        d={ink.stem(host, guest.stroke)}
      />
      <Ink mark={guest}/>
    }
  </g>
}

view Ink(mark: Mark) {
  live id = mark.obsession.id()
  live drawn = quill.drawn(@id)
  live outline = mark.stroke.outline()

  <g
    class="mark"
    class.waiting={@drawn == 0.0}
    class.unfinished={@drawn < 1.0}
    data-id={@id}
    role="button"
    tabindex="0"
    aria-label={wording.title(mark.obsession)}
    aria-expanded={sheet.is_touched(@id)}
    on.click={sheet.touch(@id)}
    on.keydown.enter={sheet.touch(@id)}
    on.keydown.space.prevent={sheet.touch(@id)}
  >
    <rect
      class="reach"
      x={mark.box.x}
      y={mark.box.y}
      width={mark.box.width}
      height={mark.box.height}
      rx="14"
    />
    <path class="bleed" d={@outline}/>
    <g class="wet" style.--undrawn="{100.0 - 100.0 * @drawn}%">
      <path class="stroke" d={@outline}/>
      if not mark.obsession.flares.is_empty() { <Flares mark={mark} outline={@outline}/> }
    </g>
    <Name mark={mark}/>
  </g>
}

view Flares(mark: Mark, outline: Str) {
  var id = Random.below(1_000_000_000)

  <clipPath id="edge-{@id}"><path d={outline}/></clipPath>
  <g class="flares" clip-path="url(#edge-{@id})">
    for at, flare in mark.obsession.flares key at {
      pool = mark.stroke.pool(sheet.axis.x(flare.from), sheet.axis.x(flare.to))
      <ellipse
        class="flare"
        cx={pool.center.x}
        cy={pool.center.y}
        rx={pool.radius_x}
        ry={pool.radius_y}
      />
    }
  </g>
}

// A name's width is only estimated, so it's anchored at the end that meets its stroke.
view Name(mark: Mark) {
  box = mark.label
  is_before = box.x + box.width <= mark.stroke.left + 0.5

  <text
    x={if is_before { box.x + box.width - 4.0 } else { box.x + 5.0 }}
    y={box.y + box.height * 0.7}
    text-anchor={if is_before { "end" } else { "start" }}
    font-size={mark.font_size}
  >
    {mark.obsession.label}
  </text>
}
