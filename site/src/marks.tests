import test_tabs { BrowserTab, css, role, wait }
import ./game { Game }
import ./seasons { busy_season, busy_show }
import ./visits { open_season }

with test_tabs

fn middles(tab: BrowserTab, selector: Str) -> List<F64> {
  tab.bounding_boxes(css(selector)).map(box => box.x + box.width / 2.0)
}

// Reads each bar's dot off the scale, by where they're drawn, and compares it with the book's
// figure.
fn check_scale(tab: BrowserTab, group: Str, figures: Str) {
  numbers = tab.texts(css("{group} .ruler text")).filter_map(text => text.to_float())
  (boxes, places) =
    (tab.bounding_boxes(css("{group} .ruler text")), middles(tab, "{group} .ruler text"))
  expect numbers.size >= 3
  for i in 1..boxes.size { expect boxes[i - 1].x + boxes[i - 1].width < boxes[i].x }

  last = numbers.size - 1
  mm_per_pixel = (numbers[last] - numbers[0]) / (places[last] - places[0])
  guesses = tab.texts(css("{group} {figures}")).filter_map(text => text.to_float())
  dots = middles(tab, "{group} .guess")
  expect dots.size == guesses.size and dots.size >= 5
  for i, x in dots {
    expect (places[0] + (guesses[i] - numbers[0]) / mm_per_pixel - x).abs() < 2.0
  }
}

test "the ranking and a rabbit's page each have a scale that their bars can be read from" {
  set_time_limit(2m)
  tab = open_season(each(Game(30), busy_season()))
  tab.resize(each(1280, 360), 800)
  expect tab.has_text(css(".ledger thead"), "mm")
  check_scale(tab, ".ledger", "td .in-book")
  expect not tab.overflows_horizontally(css(".ledger .entries"))

  tab.click("Look up Albert")
  wait(1s)
  expect tab.has_text(css(".story-scale"), "mm")
  check_scale(tab, ".entry", ".story .in-book")
}

test "the diary has a scale that its bars can be read from" {
  set_time_limit(2m)
  tab = open_season(busy_show())
  tab.resize(each(1280, 360), 800)
  for week in [1, 10] {
    tab.click(role(:tab, "Week {week}"))
    check_scale(tab, ".diary", "td .in-book")
  }
}
