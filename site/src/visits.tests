// Ways for the page tests to open a season whose rabbits are known.
import json
import test_tabs { BrowserTab, open_blank_tab }
import ./book { Reading }
import ./game { Game }
import ./plan { Plan }

// What the browser holds when this season has no hutches filled.
pub fn save_of(season: Game) -> Text {
  `{"season":` + json.encode(season) + `,"chosen":` + json.encode(Plan()) + "}"
}

pub fn open_season(season: Game = Game(30)) -> BrowserTab {
  tab = open_blank_tab()
  tab.visit("/")
  tab.store(:local, "season", save_of(season))
  tab.reload()
  tab
}

// The same season, with readings that a test has chosen.
pub fn season_with(readings: List<Reading>) -> Game {
  saved = json.encode(Game(30)).replace(`"readings":[]`, `"readings":` + json.encode(readings))
  json.try_decode<Game>(saved) else panic("those readings don't fit the season")
}

// Has the book choose the pairs, and breeds them with measurements to spare.
pub fn hurry_through(tab: BrowserTab, week: Int) {
  for button in ["Fill from the book", "Breed generation {week}", "Breed anyway"] {
    tab.click(button)
  }
}

pub fn measure_all(tab: BrowserTab, names: [Str]) {
  for name in names { tab.click("Measure {name}") }
}

pub fn keep_all(tab: BrowserTab, names: [Str]) {
  for name in names { tab.click("Keep {name}") }
}

// These give 147?, 140?, 172?, 164?!, 155? and 156?.
pub const first_readings = ["Rosemary", "Basil", "Brie", "Stilton", "Misty", "Rosemary"]
