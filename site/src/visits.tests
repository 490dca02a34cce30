// Ways for the page tests to open a season whose rabbits are known.
import json
import test_tabs { BrowserTab, open_blank_tab }
import ./game { Game }
import ./plan { Plan }
import ./session { Saved }

pub fn open_season(season: Game = Game(30)) -> BrowserTab {
  tab = open_blank_tab()
  tab.visit("/")
  tab.store(:local, "season", json.encode(Saved { season, chosen: Plan() }))
  tab.reload()
  tab
}

pub fn measure_all(tab: BrowserTab, names: [Str]) {
  for name in names { tab.click("Measure {name}") }
}

pub fn keep_all(tab: BrowserTab, names: [Str]) {
  for name in names { tab.click("Keep {name}") }
}

// These give 147?, 140?, 172?, 164?!, 155? and 156?.
pub const first_readings = ["Rosemary", "Basil", "Brie", "Stilton", "Misty", "Rosemary"]
