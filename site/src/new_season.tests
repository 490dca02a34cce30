// "New season" throws a herd book away, so it asks first, and takes only the book that it asked
// about.
import test_tabs { css, open_tab }
import ./seasons { majors_show }
import ./visits { open_season, replace_save }

with test_tabs

test "a new season begins only once that's confirmed" {
  tab = open_season(majors_show())
  tab.click("New season")
  tab.press("escape")
  expect tab.is_visible("Show day")
  tab.click("New season")
  tab.click("Start over")
  expect tab.is_visible("Week 1 of 10") and tab.count(css(".tape-tag")) == 0
}

test "a new season can begin with nothing saved, over a damaged save, or with no room to save" {
  tab = open_season()
  match each("nothing", "damaged", "full") {
    "nothing" => replace_save(tab, none)
    "damaged" => replace_save(tab, "nibbled")
    else => tab.set_storage_full(true)
  }

  kits = tab.texts(css(".nursery .name"))
  for button in ["New season", "Start over", "Measure Agnes"] { tab.click(button) }
  expect tab.texts(css(".nursery .name")) != kits and tab.is_visible("5 measurements left")
}

test "a yes that's left open in one tab doesn't throw away a season that another has begun" {
  (first, second) = (open_season(majors_show()), open_tab("/"))
  first.click("New season")
  for button in ["New season", "Start over", "Measure Agnes"] { second.click(button) }
  first.click("Start over")
  expect second.count(css(".shed .tape-tag")) == 1
}

test "a reading that's taken after the question keeps the book, until it's asked again" {
  (first, second) = (open_season(), open_tab("/"))
  first.click("New season")
  second.click("Measure Agnes")
  first.click("Start over")
  expect first.is_visible("The herd book has changed in another tab, so it's been kept.")
  expect second.count(css(".shed .tape-tag")) == 1
  for button in ["New season", "Start over"] { first.click(button) }
  expect second.count(css(".shed .tape-tag")) == 0
}
