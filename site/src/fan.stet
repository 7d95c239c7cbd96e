// The slips of paper that fan out below a stroke when it's touched.
import icons { Icon }
import ./aside
import ./dates
import ./findings
import ./ink { Point }
import ./layout { Mark }
import ./obsessions { Obsession }
import ./quoted { Quoted }
import ./reader
import ./roster
import ./sheet
import ./subject_form
import ./wording { Slip }
import ./zoom

const widest = 880.0
const thread_length = 44.0

// It lies over the sheet, so it's placed in percentages of the sheet's width.
pub view Fan(mark: Mark, hue: Int) {
  live slips = wording.slips(mark.obsession)
  live width = min(widest, sheet.axis.width - 24.0)
  live left =
    (mark.box.x + mark.box.width / 2.0 - @width / 2.0).clamp(12.0, sheet.axis.width - @width - 11.0)
  live top = layout.bottom(mark.box) + thread_length

  <svg class="threads ink-{hue}" viewBox="0 0 {sheet.axis.width} {sheet.height}" aria-hidden="true">
    for at, slip in @slips {
      <Thread
        pin={mark.stroke.spine(sheet.axis.x(slip.quotation.date))}
        end={Point { x: @left + @width * (F64(at) + 0.5) / F64(@slips.size), y: @top + 30.0 }}
      />
    }
  </svg>
  <section
    id="fan"
    class="fan ink-{hue}"
    tabindex="-1"
    aria-label="Sentences about {mark.obsession.label}"
    style.margin-top="{percent(@top)}%"
    style.margin-left="{percent(@left)}%"
    style.width="{percent(@width)}%"
  >
    <div class="slips">
      for slip in @slips { <PaperSlip slip={slip} word={mark.obsession.word}/> }
    </div>
    <Caption obsession={mark.obsession}/>
  </section>
}

view PaperSlip(slip: Slip, word: Str) {
  live date = dates.long(slip.quotation.date)

  <figure class="slip">
    <h3>{slip.title}</h3>
    <Quoted quotation={slip.quotation}/>
    <figcaption>
      <button
        class="link"
        aria-label="Read all of {@date}"
        on.click={reader.open(slip.quotation.date, word: word)}
      >
        {@date}
      </button>
    </figcaption>
  </figure>
}

view Caption(obsession: Obsession) {
  // The stroke moves as the sheet is arranged again, so its fan has to be brought back into view.
  fn look_closer() {
    zoom.close_in_on(obsession)
    sheet.unfold(obsession.id())
  }

  fn set_aside() {
    sheet.fold()
    aside.put(obsession.word, obsession.label)
  }

  <footer class="caption">
    <h2>{obsession.label}</h2>
    <div class="figures">
      <p>{wording.figures(obsession)}</p>
      if wording.flares(obsession) is some(flares) { <p>{flares}</p> }
      if findings.with_names_joined is some(joined)
          and wording.names(obsession, joined) is some(names) {
        <p>{names}</p>
      }
    </div>
    <div class="row">
      if zoom.can_close_in_on(obsession) {
        <button class="ghost" on.click={look_closer()}>
          <Icon name={icons.zoom_in}/>"Look closer"
        </button>
      }
      <button class="ghost" on.click={subject_form.open_from_fan(obsession)}>
        if roster.all.has(obsession.word) {
          <Icon name={icons.pencil}/>"Change subject"
        } else {
          <Icon name={icons.plus}/>"Make a subject"
        }
      </button>
      <button class="ghost" on.click={set_aside()}><Icon name={icons.eye_off}/>"Set aside"</button>
      <button class="ghost icon" aria-label="Fold away" on.click={sheet.fold()}>
        <Icon name={icons.x}/>
      </button>
    </div>
  </footer>
}

fn percent(length: F64) -> F64 { 100.0 * length / sheet.axis.width }

// Ties a slip to the point of the stroke where its sentence was written.
view Thread(pin: Point, end: Point) {
  halfway = (pin.y + end.y) / 2.0

  <path d="M{pin.text()}C{pin.x},{halfway} {end.x},{halfway - 10.0} {end.text()}"/>
  <circle class="pin" cx={pin.x} cy={pin.y} r="3"/>
}
