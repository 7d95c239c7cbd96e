// The controls that go with the timeline.
import icons { Icon }
import ./quill
import ./sheet
import ./zoom

pub view Controls() {
  if sheet.next_batch > 0 {
    <button class="ghost" on.click={sheet.draw_more()}>
      <Icon name={icons.plus}/>
      "Draw {Int(sheet.next_batch).with_noun("fainter one", "fainter ones")}"
    </button>
  }
  if not zoom.shows_all {
    <button class="ghost" on.click={zoom.show_all()}>
      <Icon name={icons.zoom_out}/>"Show the whole diary"
    </button>
  }
  <QuillButton/>
}

view QuillButton() {
  <button
    class="ghost"
    disabled={sheet.blooms.is_empty()}
    on.click={if quill.write.running { quill.finish() } else { quill.write() }}
  >
    if quill.write.running {
      <Icon name={icons.fast_forward}/>"Finish drawing"
    } else {
      <Icon name={icons.rotate_ccw}/>"Draw it again"
    }
  </button>
}
