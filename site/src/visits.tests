// Ways for the page tests to open a season, play it and read what it shows.
import json
import test_tabs { BrowserTab, TabStorageArea, css, open_blank_tab, wait }
import ./book { Reading }
import ./game { Game }
import ./seasons { save_of }

const save_key = "season"

// Opens the page in a browser that holds this save. Older builds kept theirs in :local.
pub fn open_save(
  text: Str,
  area: TabStorageArea = :unsent,
  has_touch_screen: Bool = false,
) -> BrowserTab {
  tab = open_blank_tab()
  if has_touch_screen { tab.add_touch_screen() }
  tab.visit("/")
  tab.store(area, save_key, text)
  tab.reload()
  tab
}

pub fn open_season(season: Game = Game(30), has_touch_screen: Bool = false) -> BrowserTab {
  open_save(save_of(season), has_touch_screen: has_touch_screen)
}

// Writes the save as another tab would. If that isn't heard, this tab goes on showing the old one.
pub fn replace_save(tab: BrowserTab, text: Str?, is_heard: Bool = true) {
  tab.store(:unsent, save_key, text, is_heard)
}

pub fn saved_text(tab: BrowserTab, area: TabStorageArea = :unsent) -> Text {
  tab.stored(area, save_key) else panic("nothing was saved")
}

data Stored { season: Game }

Stored is json.Json

pub fn saved_season(tab: BrowserTab) -> Game? { json.try_decode<Stored>(saved_text(tab))?.season }

// Has the book choose the pairs, and breeds them with measurements to spare.
pub fn hurry_through(tab: BrowserTab, week: Int) {
  for button in ["Fill from the book", "Breed generation {week}", "Breed anyway"] {
    tab.click(button)
  }
}

// It pauses before measuring a rabbit again, which would otherwise be a double click.
pub fn measure_all(tab: BrowserTab, names: [Str]) {
  for i, name in names {
    if i > 0 and names[i - 1] == name { wait(1s) }
    tab.click("Measure {name}")
  }
}

// Measures the first doe kit and then the first buck kit of each litter, from the top shelf down.
pub fn measure_plainly(tab: BrowserTab) {
  titles = tab.texts(css(".nursery .name"))
  for i in 0..12 by 2 { tab.click("Measure {titles[i].cut(' ').0}") }
}

// A plain week is those six readings, "Fill from the book" and "Breed".
pub fn plain_week(tab: BrowserTab, week: Int) {
  measure_plainly(tab)
  for button in ["Fill from the book", "Breed generation {week}"] { tab.click(button) }
}

// Presses "Undo breeding", which has to lead back to this week.
pub fn undo_to(tab: BrowserTab, week: Int) {
  expect not tab.is_disabled("Undo breeding")
  tab.click("Undo breeding")
  expect tab.is_visible("Week {week} of 10") and tab.is_visible("You're back in week {week}.")
}

pub fn keep_all(tab: BrowserTab, names: [Str]) {
  for name in names { tab.click("Keep {name}") }
}

// These give 147?, 140?, 172?, 164?!, 155? and 156?.
pub const first_readings = ["Rosemary", "Basil", "Brie", "Stilton", "Misty", "Rosemary"]

// The does' hutches and then the bucks', with a dash for one that's empty.
pub fn hutches(tab: BrowserTab) -> List<Text> {
  tab.texts(css(".hutch-row :is(.tenant, .vacancy)"))
    .map(text => if text.starts_with("Keep a") { "-" } else { text })
}

pub fn bucks(tab: BrowserTab) -> List<Text> { hutches(tab)[3..] }

pub fn pairs(tab: BrowserTab) -> List<Text> {
  names = hutches(tab)
  List.filled_by(3, column => "{names[column]} and {names[column + 3]}")
}

// The lines of "Every reading", newest first, each as its week, its rabbit and its tag.
pub fn log_lines(tab: BrowserTab) -> List<Text> {
  tab.texts(css(".log td")).chunks(4).map(cells => cells[..3].join(" "))
}

// What a reading's scrap of tape should say.
pub fn tag_of(reading: Reading) -> Text { "{reading.mm}" + ["", "?", "?!"][Int(reading.wriggle)] }

// The scraps of tape on this doe's hutch.
pub fn tags_on(tab: BrowserTab, doe: Str) -> List<Text> {
  tab.texts(css(`[aria-label="` + doe + `, a doe"] .tape-tag`))
}
