// Seasons whose rabbits are known, for the tests to share. None of this needs a page.
import json
import ./book { Book, RabbitId, Reading, Wriggle }
import ./estimate
import ./game { Game }
import ./plan { Plan }
import ./rivals { Rival }

pub fn filled_from_book(herd: Book, take chosen: Plan) -> Plan {
  chosen.fill(herd, estimate.ranking(herd, herd.week).map(standing => standing.id))
  chosen
}

pub fn breed_by_book(edit season: Game, take chosen: Plan = Plan()) {
  full = filled_from_book(season.herd, chosen)
  season.breed(full) catch _ { panic("that plan should have been allowed") }
}

// Keeps Agnes and Albert, and fills the other hutches with the youngest.
pub fn breed_youngest(edit season: Game) {
  var chosen = Plan()
  chosen.fill(season.herd, [RabbitId(0), 1] + season.herd.residents(season.herd.week).reversed())
  season.breed(chosen) catch _ { panic("that plan should have been allowed") }
}

// Plays plain weeks, as `plain_week` does on the page, until this one opens.
pub fn plainly_until(week: Int, take season: Game = Game(77)) -> Game {
  while season.herd.week < week {
    kits = season.herd.kits(season.herd.week)
    for i in 0..12 by 2 {
      _ = season.measure(kits[i]) catch _ { panic("there should be time") }
    }

    breed_by_book(edit season)
  }

  season
}

// Week 5, after three plain weeks and a fair at which Mozart was measured twice and Apollo bought.
pub fn after_buying() -> Game {
  var season = plainly_until(4), chosen = Plan()
  bucks = season.herd.for_sale(4)
  for _ in 0..2 {
    _ = season.measure(bucks[0]) catch _ { panic("he should be for sale") }
  }

  _ = chosen.buy(season.herd, bucks[1])
  breed_by_book(edit season, chosen)
  season
}

// Week 1, with readings that a test has chosen.
pub fn season_with(readings: List<Reading>) -> Game { with_readings(Game(30), readings) }

fn with_readings(unmeasured: Game, readings: List<Reading>) -> Game {
  saved = json.encode(unmeasured).replace(`"readings":[]`, `"readings":` + json.encode(readings))
  json.try_decode<Game>(saved) else panic("those readings don't fit the season")
}

// Week ten, with all sixty readings taken. No two are alike, and they run from 1 mm to 414, so a
// page that drops or tidies any of them is caught.
pub fn busy_season() -> Game {
  var season = Game(30, has_fairs: false), readings = List<Reading>()
  for week in 1..=10 {
    if week > 1 { breed_youngest(edit season) }
    for turn in 0..6 {
      // Albert is measured every week.
      rabbit = if turn == 5 {
        RabbitId(1)
      } else {
        season.herd.residents(week)[(week + turn * turn) % 18]
      }

      readings.push(Reading {
        rabbit,
        week,
        mm: 1 + 7 * (readings.size * 23 % 60),
        wriggle: Wriggle.all[turn % 3],
      })
    }
  }

  with_readings(season, readings)
}

// The show that follows it.
pub fn busy_show() -> Game {
  var season = busy_season()
  breed_youngest(edit season)
  season
}

// The show, after Ribbon alone was measured and the book chose every pair.
pub fn ribbons_show() -> Game {
  var season = Game(77, has_fairs: false)
  _ = season.measure(6) catch _ { panic("Ribbon should have been measured") }
  for _ in 1..=10 { breed_by_book(edit season) }
  season
}

// The show, after a player chose just as Major Tapsell does.
pub fn majors_show() -> Game { Rival.showman.play(30, has_fairs: false) }

// What the browser holds for this season. No hutches are filled, unless a plan's JSON is given.
pub fn save_of(season: Game, chosen: Text = json.encode(Plan())) -> Text {
  `{"season":` + json.encode(season) + `,"chosen":` + chosen + "}"
}

// The last build without fairs saved this, after three plain weeks with seed 77.
pub const before_fairs: Str = embed "before_fairs.json"

// The last build without "Undo breeding" saved this, after one plain week with seed 77.
pub const before_undo: Str = embed "before_undo.json"
