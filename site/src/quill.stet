// The quill, which draws the sheet afresh whenever the diary gains or loses entries.
import ./handwriting
import ./journal
import ./sheet

live turns = handwriting.plan(sheet.blooms.flat_map(bloom => bloom.marks()))

// How many seconds it has been writing for, or none while it's at rest.
var elapsed: F64? = 0.0

task write_each_diary {
  run while not journal.is_loading
  restart on journal.shown.entries.size

  if Window.matches_media("(prefers-reduced-motion: reduce)") { finish() } else { write() }
}

// Someone who touches a stroke doesn't want to wait for the rest.
task make_way {
  run while sheet.touched is not none

  finish()
}

pub action write() {
  restart if running

  sheet.fold()
  @elapsed = 0.0
  started = await Window.next_frame()
  while @elapsed is some(now) and now < (@turns.last()?.lifts else 0.0) {
    frame = await Window.next_frame()
    @elapsed = (frame - started) / 1000.0
  }

  @elapsed = none
}

pub fn finish() {
  write.stop()
  @elapsed = none
}

// Returns how much of an obsession's stroke is on the paper, from 0 to 1.
pub fn drawn(id: Str) -> F64 {
  now = @elapsed else return 1.0
  at = @turns.find_where(turn => turn.id == id) else return 1.0
  @turns[at].drawn(now)
}

// It has a layer of its own, so that the ink under it isn't painted again as it moves.
pub view Quill() {
  nib = handwriting.nib(@turns, @elapsed else F64.infinity()) else return

  <svg
    class="quill"
    class.resting={@elapsed is none}
    viewBox="0 0 {sheet.axis.width} {sheet.height}"
    aria-hidden="true"
  >
    <g transform="translate({nib.text()}) rotate({4.0 * (nib.x / 30.0).sin()})"><Feather/></g>
  </svg>
}

// Its nib is at the origin.
view Feather() {
  <g class="feather" transform="rotate(34)">
    <path
      class="vane"
      d="M0-40C-11-52-16-70-14-88L-7-84-13-96C-10-120 2-144 22-162C5-120 0-80 0-40Z"
    />
    <path
      class="vane"
      d="M22-162C23-146 24-132 21-116L13-109 20-108Q16-56 0-40C0-80 5-120 22-162Z"
    />
    <path class="barbs" d="M0-52-10-68M0-62-12-80M2-88-8-106M4-100-4-120M8-116 3-134M-1-38-8-44"/>
    <path class="barbs" d="M0-52 10-66M1-68 14-81M2-82 16-96M6-108 20-126M11-126 21-143M1-36 8-41"/>
    <path class="shaft" d="M0 0-2-16C-3-70 2-116 20-156C5-116 1-70 2-16Z"/>
    <path class="nib" d="M0 1-2.2-16 2.2-19Z"/>
  </g>
}
