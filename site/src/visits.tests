// Ways for the page tests to open a season, play it and read what it shows.
import test_tabs { BrowserTab, css, open_blank_tab, wait }
import ./book { Reading }
import ./game { Game }
import ./seasons { save_of }

pub fn open_season(season: Game = Game(30), has_touch_screen: Bool = false) -> BrowserTab {
  tab = open_blank_tab()
  if has_touch_screen { tab.add_touch_screen() }
  tab.visit("/")
  tab.store(:unsent, "season", save_of(season))
  tab.reload()
  tab
}

// Has the book choose the pairs, and breeds them with measurements to spare.
pub fn hurry_through(tab: BrowserTab, week: Int) {
  for button in ["Fill from the book", "Breed generation {week}", "Breed anyway"] {
    tab.click(button)
  }
}

// It pauses before measuring a rabbit again, which would otherwise be a double click.
pub fn measure_all(tab: BrowserTab, names: [Str]) {
  for i, name in names {
    if i > 0 and names[i - 1] == name { wait(1s) }
    tab.click("Measure {name}")
  }
}

// Measures the first doe kit and then the first buck kit of each litter, from the top shelf down.
pub fn measure_plainly(tab: BrowserTab) {
  titles = tab.texts(css(".nursery .name"))
  for i in 0..12 by 2 { tab.click("Measure {titles[i].cut(' ').0}") }
}

pub fn plain_week(tab: BrowserTab, week: Int) {
  measure_plainly(tab)
  for button in ["Fill from the book", "Breed generation {week}"] { tab.click(button) }
}

pub fn keep_all(tab: BrowserTab, names: [Str]) {
  for name in names { tab.click("Keep {name}") }
}

// These give 147?, 140?, 172?, 164?!, 155? and 156?.
pub const first_readings = ["Rosemary", "Basil", "Brie", "Stilton", "Misty", "Rosemary"]

// What a reading's scrap of tape should say.
pub fn tag_of(reading: Reading) -> Text { "{reading.mm}" + ["", "?", "?!"][Int(reading.wriggle)] }
