// A save that can't be read may be damaged, or a newer build's. Either way, it's still the
// player's.
import test_tabs { TabStorageArea, css, open_tab, role }
import ./game { Game }
import ./seasons { ribbons_show, save_of }
import ./visits { open_save, open_season, replace_save, saved_text }

with test_tabs

test "a damaged save stays as it is, byte for byte, until a new season is agreed to" {
  tab = open_season(Game(77))
  tab.click("Measure Agnes")
  damaged = saved_text(tab).replace("readings", "readingz")
  replace_save(tab, damaged)
  tab.reload()
  expect tab.has_text(role(:alert), "Your saved season can't be read.")
  expect tab.texts(role(:button)) == ["How to play", "New season"]
  for button in ["New season", "Cancel"] { tab.click(button) }
  tab.reload()
  expect saved_text(tab) == damaged

  for button in ["New season", "Start over"] { tab.click(button) }
  expect tab.is_visible("Week 1 of 10") and tab.is_visible("6 measurements left")
  expect tab.count(css(".tape-tag")) == 0 and saved_text(tab) != damaged
}

// Each way in which a save can come to be unreadable.
fn spoiled(text: Str) -> Text {
  each(
    text.replace("readings", "readingz"),
    text.first_bytes(text.size / 2),
    "",
    text.replace(`"ids":[`, `"ids":[99,`).replace(",]", "]"),
    " \{\"version\": 9, \"seasons\": [{text}]}\n",
  )
}

const any_buttons = ".measure:enabled, .resident [aria-pressed], .planner button:enabled"

test "however it's spoiled and wherever it's kept, a save that can't be read offers no move" {
  text = spoiled(save_of(Game(77)))
  area = each(TabStorageArea.unsent, :local)
  tab = open_save(text, area)
  expect tab.has_text(role(:alert), "can't be read") and tab.count(css(any_buttons)) == 0
  for button in ["New season", "Cancel"] { tab.click(button) }
  tab.reload()
  expect saved_text(tab, area) == text and tab.count(role(:alert)) == 1

  for button in ["New season", "Start over"] { tab.click(button) }
  tab.reload()
  expect tab.is_visible("Week 1 of 10") and tab.count(css(".tape-tag")) == 0

  // Each rabbit has two buttons, each hutch a handle, and then there's "Fill from the book".
  expect tab.count(role(:alert)) == 0 and tab.count(css(any_buttons)) == 18 * 2 + 6 + 1
}

// A first visit's season is also what stands in for a missing save, so it's the easiest to mistake.
test "nothing that was begun before a save was spoiled goes on to replace it" {
  set_time_limit(5m)
  tab = if each(true, false) { open_tab("/") } else { open_season(Game(77)) }
  buttons: List<Text> = each(
    ["Measure Agnes"],
    ["Keep Agnes"],
    ["Keep Agnes", "Let Agnes go"],
    ["Fill from the book"],
    ["Fill from the book", "Breed generation 1", "Breed anyway"],
    ["New season", "Start over"],
  )

  (last, is_heard) = (buttons[buttons.size - 1], each(true, false))
  for button in buttons[..buttons.size - 1] { tab.click(button) }
  replace_save(tab, "nibbled", is_heard)
  if not is_heard or tab.is_visible(last) { tab.click(last) }
  expect saved_text(tab) == "nibbled" and tab.has_text(css(".alert"), "can't be read")
}

test "a yes to losing a save that can't be read doesn't replace one that has taken its place" {
  tab = open_tab("/")
  replace_save(tab, "nibbled")
  tab.click("New season")
  newer = each(save_of(Game(77)), "a newer build's")
  replace_save(tab, newer, is_heard: each(true, false))
  tab.click("Start over")
  expect saved_text(tab) == newer
}

test "a save that's spoiled closes the show and any page that's open, until it's mended" {
  tab = open_season(ribbons_show())
  text = saved_text(tab)
  tab.click(css(".log button", text: "Ribbon"))
  replace_save(tab, "nibbled")
  expect tab.texts(role(:button)) == ["How to play", "New season"] and tab.count(role(:alert)) == 1
  replace_save(tab, text)
  expect tab.count(css(".show")) == 1 and tab.count(role(:alert)) == 0
}
