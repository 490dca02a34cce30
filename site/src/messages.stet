// The short messages that answer a press. Each is about the week that it's shown in, and goes with
// it.
import page
import widgets/toasts
import ./book { Bookmark }
import ./session

var shown_at: Bookmark? = none
var is_at_top = false

// One shows at a time, since a pile of them could reach the pairs.
pub action show(text: Text) {
  restart if running

  @shown_at = session.herd.bookmark()
  await next_draw()
  @is_at_top = page.rect(".dock") is some(pairs) and is_low(pairs, F64(Window.size().1))

  // Only a toast that has a button can be taken away, by stopping its caller.
  _ = await toasts.show_with_button(text, "", duration: 5s)
}

task take_away_when_week_is_left {
  restart on session.herd.bookmark()

  if @shown_at is some(seen) and not session.herd.is_at(seen) { show.stop() }
}

// Whether the box is in the window, with more room above it than below.
fn is_low(box: page.Rect, window_height: F64) -> Bool {
  window_height - (box.y + box.height) < box.y < window_height
}

// app.css says where `at-top` puts them, since that depends on where the book is.
pub view Messages() {
  <toasts.ToastList class="messages" class.at-top={@is_at_top}/>
}
