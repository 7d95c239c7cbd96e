// The controls that go with the timeline.
import icons { Icon }
import ./quill
import ./sheet

pub view QuillButton() {
  <button
    class="ghost"
    disabled={sheet.blooms.is_empty()}
    on.click={if quill.write.running { quill.finish() } else { quill.write() }}
  >
    if quill.write.running {
      <Icon name={icons.fast_forward}/>"Finish drawing"
    } else {
      <Icon name={icons.rotate_ccw}/>"Draw it again"
    }
  </button>
}
