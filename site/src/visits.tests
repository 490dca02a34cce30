// Ways for the page tests to open a season whose rabbits are known.
import json
import test_tabs { BrowserTab, css, open_blank_tab, wait }
import ./book { RabbitId, Reading, Wriggle }
import ./estimate
import ./game { Game }
import ./plan { Plan }

// What the browser holds when this season has no hutches filled.
pub fn save_of(season: Game) -> Text {
  `{"season":` + json.encode(season) + `,"chosen":` + json.encode(Plan()) + "}"
}

pub fn open_season(season: Game = Game(30), has_touch_screen: Bool = false) -> BrowserTab {
  tab = open_blank_tab()
  if has_touch_screen { tab.add_touch_screen() }
  tab.visit("/")
  tab.store(:unsent, "season", save_of(season))
  tab.reload()
  tab
}

// The same season, with readings that a test has chosen.
pub fn season_with(readings: List<Reading>) -> Game { with_readings(Game(30), readings) }

fn with_readings(unmeasured: Game, readings: List<Reading>) -> Game {
  saved = json.encode(unmeasured).replace(`"readings":[]`, `"readings":` + json.encode(readings))
  json.try_decode<Game>(saved) else panic("those readings don't fit the season")
}

// Has the book choose the pairs, and breeds them with measurements to spare.
pub fn hurry_through(tab: BrowserTab, week: Int) {
  for button in ["Fill from the book", "Breed generation {week}", "Breed anyway"] {
    tab.click(button)
  }
}

// It pauses before measuring a rabbit again, which would otherwise be a double click.
pub fn measure_all(tab: BrowserTab, names: [Str]) {
  for i, name in names {
    if i > 0 and names[i - 1] == name { wait(1s) }
    tab.click("Measure {name}")
  }
}

// Measures the first doe kit and then the first buck kit of each litter, from the top shelf down.
pub fn measure_plainly(tab: BrowserTab) {
  titles = tab.texts(css(".nursery .name"))
  for i in 0..12 by 2 { tab.click("Measure {titles[i].cut(' ').0}") }
}

pub fn plain_week(tab: BrowserTab, week: Int) {
  measure_plainly(tab)
  for button in ["Fill from the book", "Breed generation {week}"] { tab.click(button) }
}

pub fn keep_all(tab: BrowserTab, names: [Str]) {
  for name in names { tab.click("Keep {name}") }
}

// These give 147?, 140?, 172?, 164?!, 155? and 156?.
pub const first_readings = ["Rosemary", "Basil", "Brie", "Stilton", "Misty", "Rosemary"]

// Week ten, with all sixty readings taken. No two are alike, and they run from 1 mm to 414, so a
// page that drops or tidies any of them is caught.
pub fn busy_season() -> Game {
  var season = Game(30, has_fairs: false), readings = List<Reading>()
  for week in 1..=10 {
    if week > 1 { breed_youngest(edit season) }
    for turn in 0..6 {
      // Albert is measured every week.
      rabbit = if turn == 5 {
        RabbitId(1)
      } else {
        season.herd.residents(week)[(week + turn * turn) % 18]
      }

      readings.push(Reading {
        rabbit,
        week,
        mm: 1 + 7 * (readings.size * 23 % 60),
        wriggle: Wriggle.all[turn % 3],
      })
    }
  }

  with_readings(season, readings)
}

// The show, after Ribbon alone was measured and the book chose every pair.
pub fn ribbons_show() -> Game {
  var season = Game(77, has_fairs: false)
  _ = season.measure(6) catch _ { panic("Ribbon should have been measured") }
  for _ in 1..=10 { breed_by_book(edit season, Plan()) }
  season
}

// Plays plain weeks, as `plain_week` does on the page, until this one opens.
pub fn plainly_until(week: Int, take season: Game = Game(77)) -> Game {
  while season.herd.week < week {
    kits = season.herd.kits(season.herd.week)
    for i in 0..12 by 2 {
      _ = season.measure(kits[i]) catch _ { panic("there should be time") }
    }

    breed_by_book(edit season, Plan())
  }

  season
}

// Week 5, after three plain weeks and a fair at which Mozart was measured twice and Apollo bought.
pub fn after_buying() -> Game {
  var season = plainly_until(4), chosen = Plan()
  bucks = season.herd.for_sale(4)
  for _ in 0..2 {
    _ = season.measure(bucks[0]) catch _ { panic("he should be for sale") }
  }

  _ = chosen.buy(season.herd, bucks[1])
  breed_by_book(edit season, chosen)
  season
}

pub fn breed_by_book(edit season: Game, take chosen: Plan) {
  standings = estimate.ranking(season.herd, season.herd.week)
  chosen.fill(season.herd, standings.map(standing => standing.id))
  season.breed(chosen) catch _ { panic("that plan should have been allowed") }
}

// Keeps Agnes and Albert, and fills the other hutches with the youngest.
pub fn breed_youngest(edit season: Game) {
  var chosen = Plan()
  chosen.fill(season.herd, [RabbitId(0), 1] + season.herd.residents(season.herd.week).reversed())
  season.breed(chosen) catch _ { panic("that plan should have been allowed") }
}

// What a reading's scrap of tape should say.
pub fn tag_of(reading: Reading) -> Text { "{reading.mm}" + ["", "?", "?!"][Int(reading.wriggle)] }
