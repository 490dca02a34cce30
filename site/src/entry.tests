import test_tabs { css, role }
import ./samples { reading }
import ./visits { open_season, season_with }

with test_tabs

// Mabel's 211 gives each of her kits 61 × 72/244 = 18 mm. Stilton's 168 is then no surprise.
test "a rabbit's page shows what each group of relatives adds" {
  tab = open_season(season_with([reading(12, 168), reading(2, 211), reading(0, 120)]))
  tab.click("Look up Brie")
  expect tab.is_visible("Born to Mabel and Monty in week 1")
  expect tab.texts(css(".heard"))
    == ["1 reading", "Mabel 211", "Stilton 168", "0 readings", "0 readings"]
  expect tab.texts(css(".story .in-book")) == ["150", "168", "168", "168", "168"]

  // The axis runs from 130 to 190.
  expect tab.attribute(css(".story li:first-child .guess"), "cx") == "33.3%"
  expect tab.attribute(css(".story li:last-child .guess"), "cx") == "63.3%"

  // The two readings take 21.25 and 11.56 off a variance of 144, which leaves a margin of 13.51.
  expect tab.is_visible("Likely to pass on 154–182 mm")
}

test "a page opens from the ranking too, and looking costs no time" {
  tab = open_season()
  tab.click(css(".ranked", text: "Agnes ♀"))
  expect tab.is_visible("One of your six founders")
  tab.press("escape")
  expect tab.count(role(:dialog)) == 0 and tab.is_visible("6 measurements left")
}
