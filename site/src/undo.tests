import json
import test_tabs { BrowserTab, css, open_blank_tab, open_tab, role }
import ./game { Game }
import ./seasons { before_fairs, before_undo, plainly_until }
import ./visits {
  hurry_through, keep_all, measure_all, measure_plainly, open_save, open_season, pairs, plain_week,
  replace_save, saved_text, undo_to,
}
import ./windows { widths }

with test_tabs

const button = "Undo breeding"
const just_undone = "You've just undone a breeding, and can go back only one week."

fn top_shelf(tab: BrowserTab) -> List<Text> {
  tab.texts(css(".shelf:first-of-type .name")).map(title => title.cut(' ').0)
}

fn dots(tab: BrowserTab) -> Int { tab.count(css(".tree .member")) }

fn lines_in_log(tab: BrowserTab) -> Int {
  if not tab.is_visible("Show day") { tab.click(role(:tab, "Every reading")) }
  tab.count(css(".log .tape-tag"))
}

// Opens a rabbit's page by clicking the target, and closes it again.
fn page_of(tab: BrowserTab, target: Str) -> Text {
  tab.click(target)
  page = tab.texts(role(:dialog))[0]
  tab.press("escape")
  page
}

// The button is grayed out, and pressing it says why and saves nothing.
fn expect_refusal(tab: BrowserTab, reason: Str) {
  saved = saved_text(tab)
  expect tab.is_disabled(button) and tab.attribute(button, "data-tip") == reason
  tab.press_in(button, "enter")
  expect tab.has_text(css(".toasts"), reason) and saved_text(tab) == saved
}

test "the first week's breeding is undone, again and again, and leaves no trace" {
  set_time_limit(5m)
  tab = open_season(Game(77))
  expect_refusal(tab, "You haven't bred yet, so there's nothing to undo.")
  plain_week(tab, 1)
  kits = tab.texts(css(".nursery .name"))
  expect page_of(tab, css("#tree-6")).contains("Left in week 1")

  undo_to(tab, 1)
  expect tab.is_visible("0 measurements left") and lines_in_log(tab) == 6 and dots(tab) == 18
  expect pairs(tab) == ["Dinghy and Damson", "Winnie and Clipper", "Gondola and Walter"]
  expect not page_of(tab, "Look up Ribbon").contains("Left in")
  expect_refusal(tab, just_undone)

  for again in 0..4 {
    if again > 0 { undo_to(tab, 1) }
    tab.click("Breed generation 1")
    expect top_shelf(tab) == ["Dinghy", "Damson", "Scarlet", "Amber", "Indigo", "Cobalt"]
    expect tab.texts(css(".nursery .name")) == kits
  }

  for week in 2..=10 { plain_week(tab, week) }
  expect tab.has_text(css(".summary"), "144 mm to 177 mm")
  saved = saved_text(tab)
  expect saved.contains(json.encode(plainly_until(11)))
}

test "after a reload, with new rabbits in hutches, undoing gives back the unused measurements" {
  tab = open_season(Game(77))
  tab.click("Measure Ribbon")
  keep_all(tab, ["Agnes", "Walter", "Mabel", "Albert", "Winnie", "Monty"])
  for press in ["Breed generation 1", "Breed anyway"] { tab.click(press) }
  keep_all(tab, ["Agnes", "Monty"])
  tab.reload()

  undo_to(tab, 1)
  expect pairs(tab) == ["Agnes and Walter", "Mabel and Albert", "Winnie and Monty"]
  expect tab.is_visible("5 measurements left")
  expect tab.texts(css(`[aria-label="Ribbon, a doe"] :is(.tape-tag, .likely)`))
    == ["124?", "129–154 mm"]
  measure_all(tab, ["Bobbin", "Cherry", "Damson"])
  expect tab.texts(css(`[aria-label="Damson, a buck"] .tape-tag`)) == ["209?!"]
}

test "the buck that was missed at the village fair can still be bought, and wins the show" {
  set_time_limit(5m)
  tab = open_season(plainly_until(4))
  plain_week(tab, 4)
  undo_to(tab, 4)
  expect tab.is_visible("0 measurements left")
  expect tab.texts(css(".stall .name")) == ["Mozart ♂", "Apollo ♂"]
  expect pairs(tab) == ["Jasmine and Trilby", "Comma and Damson", "Matcha and Oolong"]

  for press in ["Let Trilby go", "Buy Apollo", "Breed generation 4"] { tab.click(press) }
  for week in 5..=10 { plain_week(tab, week) }
  expect tab.texts(css(".own :is(.rosette, .score)")) == ["1st", "198 mm"]
  expect tab.texts(css(".bench li", showing: "Mrs. Ledger"))[0].contains("184 mm")
  expect lines_in_log(tab) == 96 and dots(tab) == 139
  offers = tab.texts(css(".offers td")).chunks(6)
  expect offers.filter(row => row[5] == "Yes").map(row => row[1]) == ["Apollo"]
}

test "a buck that was bought still has his hutch, and can be changed for the other" {
  set_time_limit(2m)
  tab = open_season(plainly_until(4))
  tab.click("Buy Mozart")
  hurry_through(tab, 4)
  undo_to(tab, 4)
  expect tab.is_visible("6 measurements left") and dots(tab) == 55
  expect tab.texts("Buy Mozart") == ["Bought"] and pairs(tab)[0] == "Comma and Mozart"
  tab.click("Buy Apollo")
  expect tab.is_visible("You may have only one buck from a fair. Let Mozart go to buy Apollo.")

  for press in ["Let Mozart go", "Buy Apollo", "Breed generation 4", "Breed anyway"] {
    tab.click(press)
  }

  expect tab.is_visible("Week 5 of 10") and top_shelf(tab)[..2] == ["Comma", "Apollo"]
  expect dots(tab) == 67 and tab.count(css(`.member[data-tip^="Mozart:"]`)) == 0
  expect tab.count(css(`.member[data-tip^="Apollo:"]`)) == 1
  tab.click(role(:tab, "Every reading"))
  expect page_of(tab, css(".log button", text: "Mozart")).contains("Unsold at the village fair")
}

test "a season that was saved before there was a button carries on, and has it" {
  tab = open_save(before_undo)
  expect tab.is_visible("Week 2 of 10")
  plain_week(tab, 2)
  undo_to(tab, 2)
  for _ in 0..2 {
    expect tab.is_visible("Week 2 of 10") and tab.is_visible("0 measurements left")
    expect pairs(tab) == ["Scarlet and Damson", "Amber and Cobalt", "Dinghy and Clipper"]
    expect_refusal(tab, just_undone)
    tab.reload()
  }
}

// Week 4 opens no fair in the second of these.
test "an older build's own last breeding can be undone, and gives the same kits again" {
  (text, week) = each((before_undo, 1), (before_fairs, 3))
  tab = open_save(text)
  shed = tab.texts(css(".shed"))
  undo_to(tab, week)
  tab.click("Breed generation {week}")
  expect tab.texts(css(".shed")) == shed
}

test "it can't be used twice running, even in a week with no readings" {
  tab = open_season(Game(77))
  for week in 1..=2 { hurry_through(tab, week) }
  tab.double_click(button)
  tab.reload()
  expect tab.is_visible("Week 2 of 10")
  expect_refusal(tab, just_undone)
}

test "it never takes a reading out of the book, yours or a seller's" {
  week = each(2, 4, 6, 8)
  tab = open_season(plainly_until(week))
  if week == 2 {
    expect not tab.is_disabled(button)
    tab.click("Measure {each("Scarlet", "Damson")}")
    expect_refusal(
      tab,
      "It's too late to undo. You've measured this week, and readings stay for good.",
    )
  } else {
    expect_refusal(tab, "It's too late to undo. This fair's readings are in the book for good.")
  }
}

test "it never goes back from the show" {
  tab = open_season(plainly_until(10))
  expect not tab.is_disabled(button)
  hurry_through(tab, 10)
  expect_refusal(tab, "The show has revealed every rabbit's genes, so it's too late to undo.")
}

fn warnings(tab: BrowserTab) -> List<Text> {
  tab.texts(css(".planner small")).filter(line => line.contains("undone"))
}

test "a line by Breed warns of the four breedings that are final, and Breed asks nothing" {
  set_time_limit(5m)
  tab = open_season(Game(77))
  for week in 1..=10 {
    expected: List<Text> = match week {
      3 | 5 | 7 => ["This breeding can't be undone, since a fair comes next."]
      10 => ["This breeding can't be undone, since the show comes next."]
      else => []
    }

    expect warnings(tab) == expected
    plain_week(tab, week)
    expect tab.count(role(:dialog)) == 0
  }

  expect tab.has_text(css(".summary"), "144 mm to 177 mm")
}

test "at any width, the warning is just above Breed" {
  set_time_limit(2m)
  tab = open_season(plainly_until(3))
  for width in widths {
    tab.resize(width, 700)
    (line, breed) = (tab.bounding_box(css(".final")), tab.bounding_box("Breed generation 3"))
    expect 0.0 <= breed.y - (line.y + line.height) <= 8.0
    expect line.x <= breed.x + breed.width / 2.0 <= line.x + line.width
  }
}

test "in a season that was saved before there were fairs, only week 10 has the warning" {
  set_time_limit(2m)
  tab = open_save(before_fairs)
  undo_to(tab, 3)
  for week in 3..=10 {
    expect warnings(tab).size == if week == 10 { 1 } else { 0 }
    if week == 3 { tab.click("Breed generation 3") } else { hurry_through(tab, week) }
  }
}

test "a tab that missed another's move undoes nothing, and says so" {
  (first, second) = (open_season(plainly_until(2)), open_tab("/"))
  seen = saved_text(first)
  presses: List<Text> = each(
    ["Measure Scarlet"],
    ["Fill from the book", "Breed generation 2", "Breed anyway"],
    [button, "Let Dinghy go", "Keep Ribbon", "Breed generation 1"],
    ["New season", "Start over"],
  )

  for press in presses { first.click(press) }
  elsewhere = saved_text(first)
  first.close()
  replace_save(second, seen)
  replace_save(second, elsewhere, is_heard: false)
  second.click(button)
  expect saved_text(second) == elsewhere
  expect second.is_visible("The herd book has changed in another tab, so nothing was undone.")
}

test "a tab that missed another's undo goes no further back, and says where the player is" {
  tab = open_season(plainly_until(3))
  seen = saved_text(tab)
  undo_to(tab, 2)
  elsewhere = saved_text(tab)
  replace_save(tab, seen)
  replace_save(tab, elsewhere, is_heard: false)
  expect tab.is_visible("Week 3 of 10") and tab.count(css(".toast")) == 0
  undo_to(tab, 2)
  expect saved_text(tab) == elsewhere
}

test "a kit that's in hand goes with the rest" {
  tab = open_season(plainly_until(2))
  keep_all(tab, ["Scarlet", "Amber"])
  tab.focus("Move Scarlet")
  for key in ["space", "right"] { tab.press(key) }
  undo_to(tab, 1)
  expect pairs(tab) == ["Dinghy and Damson", "Winnie and Clipper", "Gondola and Walter"]
  expect not tab.is_disabled("Breed generation 1")
}

// The page may have been scrolled anywhere when "Breed" was pressed, so they can't share a column.
test "at any width, it's in view after breeding, and out of line with where Breed was" {
  set_time_limit(5m)
  tab = open_season(plainly_until(2))
  measure_plainly(tab)
  tab.click("Fill from the book")
  for width in widths {
    tab.resize(width, 700)
    breed = tab.bounding_box("Breed generation 2")
    tab.click("Breed generation 2")
    found = tab.bounding_box(button)
    expect found.x + found.width < breed.x or found.x > breed.x + breed.width
    expect 0.0 <= found.y < 200.0 and not tab.overflows_horizontally(css("html"))
    undo_to(tab, 2)
    tab.reload()
  }
}

test "on a phone, a tap says why it's grayed out" {
  tab = open_blank_tab()
  tab.add_touch_screen()
  tab.resize(360, 740)
  tab.visit("/")
  tab.tap(button)
  expect tab.has_text(css(".toasts"), "You haven't bred yet, so there's nothing to undo.")
}
