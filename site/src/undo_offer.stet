// Tells of a change, and offers to take it back.
import widgets/toasts

// Returns whether she chose Undo. A long diary can take longer to read again than the offer lasts,
// so that has to come first.
pub fn offer_undo(news: Str) -> Bool {
  await next_draw()
  await toasts.show_with_button(news, "Undo")
}
