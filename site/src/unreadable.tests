// A save that can't be read may be damaged, or a newer build's. Either way, it's still the
// player's.
import test_tabs { BrowserTab, css }
import ./game { Game }
import ./visits { open_season }

with test_tabs

fn saved_text(tab: BrowserTab) -> Text {
  tab.stored(:unsent, "season") else panic("nothing was saved")
}

test "filling from the book doesn't overwrite a damaged save" {
  tab = open_season(Game(77))
  tab.click("Measure Agnes")
  damaged = saved_text(tab).replace("readings", "readingz")
  tab.store(:unsent, "season", damaged)
  tab.reload()
  if tab.is_visible("Fill from the book") { tab.click("Fill from the book") }
  expect saved_text(tab) == damaged
}
