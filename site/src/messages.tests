// Whatever a message says, it keeps out of the way of the pairs, and doesn't outlast its week.
import test_tabs { BrowserTab, css, open_tab, wait }
import ./seasons { plainly_until }
import ./visits { open_season, replace_save, saved_text, undo_to }
import ./windows { windows }

with test_tabs

type Cause = undoing | undoing_twice | too_late_to_undo | no_room_to_keep | no_room_to_buy

// Opens week 4, or undoes back to it, with its hutches full. Returns the button that gives a
// message.
fn prepare(cause: Cause) -> (BrowserTab, Text) {
  tab = open_season(plainly_until(if cause is :undoing | :undoing_twice { 5 } else { 4 }))
  if cause == :undoing_twice {
    tab.click("Undo breeding")
  } else if cause != :undoing {
    tab.click("Fill from the book")
  }

  (
    tab,
    match cause {
      :no_room_to_keep => "Keep Endive"
      :no_room_to_buy => "Buy Apollo"
      else => "Undo breeding"
    },
  )
}

test "no message covers the pairs or the dispute as it appears, in any window, at any scroll" {
  set_time_limit(5m)
  cause = Cause.all[each(0..5)]
  (tab, button) = prepare(cause)
  tab.set_frame_rate(4)
  saved = saved_text(tab)
  for (width, height) in windows {
    tab.resize(width, height)
    for distance in [-5000.0, 700.0, 500.0, 500.0] {
      replace_save(tab, saved)
      tab.scroll_by(css("html"), 0.0, distance)
      wait(500ms)

      // This doesn't scroll to the button, and nor does a key that's pressed while it has the
      // focus.
      tab.fire_event(button, "click")
      wait(500ms)
      message = tab.bounding_box(css(".toasts"))
      expect message.y >= 0.0 and message.y + message.height <= F64(height) and message.height > 0.0
      expect not message.overlaps(tab.bounding_box(css(".dock")))
    }
  }
}

test "the message after undoing doesn't cover the pairs that are stuck to the window's foot" {
  tab = open_season(plainly_until(2))
  tab.resize(each(768, 1167, 1280), 700)
  undo_to(tab, 1)
  wait(1s)
  expect not tab.bounding_box(css(".toasts")).overlaps(tab.bounding_box("Breed generation 1"))
}

test "on a tablet, the message after undoing is clear of the pairs, and goes when they're bred" {
  tab = open_season(plainly_until(2))
  (width, height) = each((768, 1024), (820, 1000))
  tab.resize(width, height)
  undo_to(tab, 1)
  wait(500ms)
  message = tab.bounding_box(css(".toast"))
  expect not tab.bounding_boxes(css(".hutch-row li, .actions button"))
    .any(box => box.overlaps(message))

  tab.click("Breed generation 1")
  expect tab.is_visible("Week 2 of 10") and not tab.is_visible("You're back in week 1.")
}

test "every message goes when its week is left, however that happens, and doesn't come back" {
  set_time_limit(2m)
  (tab, button) = prepare(Cause.all[each(0..5)])
  tab.click(button)
  expect tab.count(css(".toast")) > 0
  way = each("breeding", "new season", "another tab")
  player = if way == "another tab" { open_tab("/") } else { tab }
  buttons: List<Text> = if way == "new season" {
    ["New season", "Start over"]
  } else {
    ["Breed generation 4"]
  }

  for press in buttons { player.click(press) }
  if player.is_visible("Breed anyway") { player.click("Breed anyway") }
  expect not tab.is_visible("Week 4 of 10") and tab.count(css(".toast")) == 0

  if tab.is_visible("Week 5 of 10") {
    open_tab("/").click("Undo breeding")
    expect tab.is_visible("Week 4 of 10") and tab.count(css(".toast")) == 0
  }
}

test "a message stays for five seconds while its week goes on" {
  (tab, button) = prepare(:no_room_to_keep)
  for press in [button, "Measure Endive"] { tab.click(press) }
  wait(4s)
  expect tab.count(css(".toast")) == 1
  wait(2s)
  expect tab.count(css(".toast")) == 0
}

test "a new message replaces the last, and its × takes it away" {
  tab = open_season(plainly_until(4))
  for button in ["Fill from the book", "Keep Endive", "Buy Apollo"] { tab.click(button) }
  expect tab.count(css(".toast")) == 1
  expect tab.is_visible("There's no room for Apollo. Let one of your three bucks go first.")
  tab.click(css(".toast button:not(:empty)"))
  expect tab.count(css(".toast")) == 0
}
