import test_tabs { BrowserTab, css, open_tab }
import ./game { Game, Seed }
import ./plan { Plan }
import ./samples { reading }
import ./seasons { before_fairs, breed_youngest, save_of, season_with }
import ./visits {
  first_readings, hurry_through, hutches, keep_all, measure_all, open_save, open_season, plain_week,
  replace_save, saved_season, saved_text, tags_on,
}

with test_tabs

// The plan that the page shows.
fn shown_plan(tab: BrowserTab, season: Game) -> Plan {
  var pairs = Plan()
  pairs.fill(
    season.herd,
    tab.texts(css(".tenant"))
      .filter_map(name => season.herd.rabbits.find_where(rabbit => rabbit.name == name)),
  )
  pairs
}

// Presses each kind of button in the planner, and leaves one hutch empty.
fn dither(tab: BrowserTab) {
  tab.click("Fill from the book")
  doe = tab.texts(css(".tenant"))[0]
  for button in ["Keep {doe}", "Keep {doe}", "Let {doe} go"] { tab.click(button) }
}

test "all season long, the save is the game that the same measuring and breeding give" {
  set_time_limit(5m)
  tab = open_season()
  var model = Game(30)
  for week in 1..=10 {
    dither(tab)
    expect saved_season(tab) == model
    for turn in 0..6 {
      id = model.herd.residents(week)[(week + 5 * turn) % 18]
      tab.click("Measure {model.herd.rabbits[id].name}")
      _ = model.measure(id)
      dither(tab)
      expect saved_season(tab) == model
    }

    tab.reload()
    tab.click("Fill from the book")
    model.breed(shown_plan(tab, model))
    tab.click("Breed generation {week}")
    expect saved_season(tab) == model
  }

  expect tab.is_visible("Show day") and model.herd.readings.size == 60 + 36
}

test "swapping partners changes only the plan" {
  tab = open_season()
  measure_all(tab, first_readings)
  tab.click("Fill from the book")
  (season, tenants) = (saved_season(tab), tab.texts(css(".tenant")))
  tab.drag(css(".tenant", text: tenants[5]), "Move {tenants[3]}")
  expect tab.texts(css(".tenant")) != tenants
  expect saved_season(tab) == season and season?.herd.readings.size == 6
}

test "a tab that missed another's reading doesn't save over it" {
  tab = open_season()
  var elsewhere = Game(30)
  _ = elsewhere.measure(6)
  replace_save(tab, save_of(elsewhere), is_heard: false)
  expect tab.is_visible("6 measurements left")
  tab.click(each("Measure Brie", "Keep Brie", "Fill from the book"))
  expect saved_season(tab)?.herd.readings.first() == elsewhere.herd.readings[0]
  expect tags_on(tab, "Rosemary") == ["147?"]
}

test "a tab that missed the end of the week can't measure or keep a rabbit that has left" {
  tab = open_season()
  var elsewhere = Game(30), pairs = Plan()
  pairs.fill(elsewhere.herd, elsewhere.herd.ids())
  elsewhere.breed(pairs)
  replace_save(tab, save_of(elsewhere), is_heard: false)
  tab.click(each("Measure Brie", "Keep Brie"))
  expect saved_text(tab) == save_of(elsewhere)
  expect tab.is_visible("Week 2 of 10") and tab.count(css(".alert")) == 0
}

test "a tab that missed a new season doesn't measure whoever has Brie's place in it" {
  tab = open_season()
  replace_save(tab, save_of(Game(5)), is_heard: false)
  tab.click("Measure Brie")
  expect tab.is_visible("6 measurements left") and saved_season(tab) == Game(5)
}

test "no button changes a week or a season that the player hasn't seen" {
  var elsewhere = Game(each(Seed(30), 5))
  if elsewhere.seed == 30 { breed_youngest(edit elsewhere) }
  buttons: List<Text> = each(
    ["New season", "Start over"],
    ["Measure Agnes"],
    ["Keep Agnes"],
    ["Fill from the book"],
    ["Fill from the book", "Breed generation 1", "Breed anyway"],
  )

  tab = open_season()
  for button in buttons[..buttons.size - 1] { tab.click(button) }
  replace_save(tab, save_of(elsewhere), is_heard: false)
  tab.click(buttons[buttons.size - 1])
  expect saved_text(tab) == save_of(elsewhere)
}

test "readings stay on the page when the browser can't save them" {
  tab = open_season()
  tab.set_storage_full(true)
  measure_all(tab, List.filled(5, "Agnes"))
  expect tab.is_visible("1 measurement left")
  expect tab.count(css(".shed .tape-tag")) == 3 and tab.is_visible("+2")
}

// Takes the steps, and opens the page again as if the browser had then been killed. A browser
// writes the area :local to disk up to a minute late, so this undoes whatever the steps saved
// there.
fn after_crash(tab: BrowserTab, steps: fn()) -> BrowserTab {
  on_disk = Map.of(tab.stored_keys(:local), key => (key, tab.stored(:local, key) else ""))
  steps()
  for key in tab.stored_keys(:local) { tab.store(:local, key, on_disk.get(key), is_heard: false) }
  tab.close()
  open_tab("/")
}

test "a reading is still in the book after the browser is killed" {
  tab = open_season()
  reopened = after_crash(tab, () => tab.click("Measure Rosemary"))
  expect reopened.texts(css(".shed .tape-tag")) == ["147?"]
}

test "whatever the player did last, a killed browser comes back to just that" {
  tab = open_season()
  keep_all(tab, ["Brie", "Dill"])
  buttons: List<Text> = each(
    ["Measure Brie", "Measure Dill"],
    ["Keep Agnes"],
    ["Let Brie go"],
    ["Fill from the book"],
    ["Fill from the book", "Breed generation 1", "Breed anyway"],
    ["New season", "Start over"],
  )

  var last_seen = ""
  reopened = after_crash(tab, () => {
    for button in buttons { tab.click(button) }
    last_seen = tab.screen()
  })

  expect reopened.screen() == last_seen
}

test "a season that an older build saved carries on, and doesn't come back once it's replaced" {
  tab = open_save(save_of(season_with([reading(10, 211)])), area: :local)
  tab.click("Keep Brie")
  tab.reload()
  expect tab.texts(css(".shed .tape-tag")) == ["211"] and tab.texts(css(".tenant")) == ["Brie"]
  for button in ["New season", "Start over"] { tab.click(button) }
  tab.reload()
  expect tab.count(css(".shed .tape-tag")) == 0
}

test "a season that was saved before hutches could be left empty has the same pairs" {
  var season = Game(77)
  _ = season.measure(6)
  tab = open_save(save_of(season, chosen: `{"does":{"ids":[2,10]},"bucks":{"ids":[3]}}`))
  expect tags_on(tab, "Ribbon") == ["124?"]
  expect hutches(tab) == ["Mabel", "Cherry", "-", "Monty", "-", "-"]
}

test "a season that was saved before there were fairs has none, for anyone" {
  set_time_limit(3m)
  tab = open_save(before_fairs)
  for week in 4..=10 {
    expect tab.is_visible("Week {week} of 10") and tab.count(css(".ranked")) == 18
    expect tab.count(css(".stall")) == 0
    plain_week(tab, week)
  }

  expect tab.texts(css(".breeder")) == ["Major Tapsell", "You", "Mrs. Ledger", "Little Dot"]
  expect tab.texts(css(".score")) == ["180 mm", "177 mm", "171 mm", "131 mm"]
  expect not tab.is_visible("At the fairs")

  for button in ["New season", "Start over"] { tab.click(button) }
  for week in 1..=3 { hurry_through(tab, week) }
  expect tab.is_visible("The village fair")
}
