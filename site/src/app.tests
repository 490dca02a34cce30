import json
import test_tabs { BrowserTab, css, open_tab, role }
import ./estimate
import ./game { Game }
import ./rivals { Rival }
import ./samples { reading }
import ./seasons { after_buying, busy_season, plainly_until, season_with }
import ./visits { hurry_through, open_season, tags_on, undo_to }
import ./windows { widths }

with test_tabs

// The season's JSON, in two parts: the seed and the herd book, and then the rabbits themselves.
fn cut_at_bodies(season: Game) -> (Text, Text) {
  saved = json.encode(season)
  at = saved.find_bytes(`"bodies":`) else panic("the save has no bodies")
  (saved[..at], saved[at..])
}

// The same herd book, over the genes and nurseries of a different herd.
fn with_other_genes(season: Game) -> Game {
  json.decode<Game>(cut_at_bodies(season).0 + cut_at_bodies(Game(31)).1)
}

fn all_that_shows(season: Game) -> Text {
  tab = open_season(season)
  hurry_through(tab, 1)
  ear = tab.attribute(css(`[aria-label="Brie, a doe"] g:first-of-type > .ear > .fur`), "d")
  workbench = tab.screen()
  tab.click("Look up Brie")
  workbench + tab.screen() + (ear else panic("Brie has no ear"))
}

test "breeding on the page opens the same second week, whatever the genes" {
  season = season_with([reading(6, 230, :wild), reading(10, 180)])
  expect with_other_genes(season) != season
  expect all_that_shows(with_other_genes(season)) == all_that_shows(season)
}

// The same herd book, over rabbits that are each as long or as short in the ear as can be.
fn with_extreme_genes(season: Game, is_long: fn(Int) -> Bool) -> Game {
  bodies = List.filled_by(season.herd.rabbits.size, id => {
    (gene, nursery_mm) = if is_long(id) { (2, 40) } else { (0, -40) }
    "\{\"genes\":{json.encode(List.filled(72, gene))},\"nursery_mm\":{nursery_mm}}"
  })

  json.decode<Game>(cut_at_bodies(season).0 + `"bodies":[` + bodies.join(",") + "]}")
}

// What's written and drawn on the rabbit's page that's open, which is then closed.
fn read_page(tab: BrowserTab) -> List<Text> {
  var seen = tab.texts(role(:dialog)) + ["{tab.count(css(".entry *"))} elements"]
  for (part, name) in [
    (".entry g:first-of-type > .ear > .fur", "d"),
    (".entry li:last-child .guess", "cx"),
  ] {
    seen.push(tab.attribute(css(part), name) else panic("{part} has no {name}"))
  }

  tab.press("escape")
  seen
}

// The words on every screen, and how each rabbit in the shed is drawn.
fn tour(season: Game) -> List<Text> {
  tab = open_season(season)
  tab.click("Fill from the book")
  var seen: List<Text> = [tab.screen()]
  for id in season.herd.residents(season.herd.week) {
    rabbit = season.herd.rabbits[id]
    hutch = `[aria-label="` + "{rabbit.name}, a {rabbit.sex.name}" + `"] `
    for (part, name) in [
      (hutch + ".portrait", "data-coat"),
      (hutch + "g:first-of-type > .ear > .fur", "d"),
      (hutch + "g:first-of-type > .hope", "d"),
      (hutch + ".likely", "data-tip"),
      (`.member[data-tip^="` + rabbit.name + `:"]`, "cy"),
    ] {
      seen.push(tab.attribute(css(part), name) else panic("{part} has no {name}"))
    }

    tab.click("Look up {rabbit.name}")
    seen.append(read_page(tab))
  }

  // In week ten, this is a rabbit from each generation that has left.
  for id in 2..season.herd.rabbits.size - 12 by 11 {
    tab.press_in(css("#tree-{id}"), "enter")
    seen.append(read_page(tab))
  }

  tab.click(role(:tab, "Every reading"))
  seen + [tab.screen()]
}

test "in the first week and the last, no screen tells the longest ears from the shortest" {
  set_time_limit(5m)
  season = each(season_with([reading(6, 230, :wild), reading(10, 180)]), busy_season())
  expect tour(with_extreme_genes(season, id => id % 2 == 0))
    == tour(with_extreme_genes(season, id => id % 2 == 1))
}

// The words at the stall and on the pages of its twelve rabbits, and how the two bucks are drawn.
fn tour_of_fair(season: Game) -> List<Text> {
  tab = open_season(season)
  tab.click(css(".pen:last-child [aria-pressed]"))
  var seen: List<Text> = [tab.screen()]
  for (part, name) in [
    (".pen:first-of-type g:first-of-type > .ear > .fur", "d"),
    (".pen:last-of-type g:first-of-type > .ear > .fur", "d"),
    (".pen:last-of-type g:first-of-type > .hope", "d"),
    (".member.bought:not(.bred)", "cy"),
  ] {
    seen.push(tab.attribute(css(part), name) else panic("{part} has no {name}"))
  }

  for name in tab.texts(css(".stall li button")) {
    tab.click(css(".stall li button", text: name))
    seen.append(read_page(tab))
  }

  seen
}

test "at a fair, nothing tells the longest ears from the shortest" {
  set_time_limit(5m)
  season = plainly_until(6, after_buying())
  expect tour_of_fair(with_extreme_genes(season, id => id % 2 == 0))
    == tour_of_fair(with_extreme_genes(season, id => id % 2 == 1))
}

test "a first week goes as README.md says" {
  tab = open_tab("/")
  expect tab.texts(css(".likely")) == List.filled(18, "135–165 mm")
  tab.click("Measure Agnes")
  expect tags_on(tab, "Agnes").size == 1 and tab.is_visible("5 measurements left")
  for button in ["Keep Agnes", "Fill from the book", "Breed generation 1", "Breed anyway"] {
    tab.click(button)
  }

  expect tab.is_visible("Week 2 of 10") and tab.texts(css(".hutch .name"))[0] == "Agnes ♀"
  undo_to(tab, 1)

  // Damson is rabbit 12.
  herd = plainly_until(2).herd
  expect herd.readings.map(taken => taken.mm) == [124, 153, 114, 209, 163, 157]
  expect estimate.as_of(herd, 1)[12].best == 156
}

test "the page fits a phone, and each week starts at the top" {
  tab = open_season()
  tab.resize(360, 740)
  hurry_through(tab, 1)
  expect tab.is_focused(css("#masthead")) and tab.bounding_box(css("#masthead")).y >= 0.0
  expect not tab.overflows_horizontally(css("html"))

  finished = open_season(Rival.bookworm.play(30, has_fairs: false))
  finished.resize(360, 740)
  expect not finished.overflows_horizontally(css("html"))
}

// Between them, these have every kind of button, and the longest label of each.
test "at any width, each label fits inside its button, and each name in the shed on its card" {
  set_time_limit(3m)
  week = each(7, 8, 10, 11)
  tab = open_season(plainly_until(week), has_touch_screen: each(true, false))
  if week == 8 { tab.click(css(".pen:last-child [aria-pressed]")) }
  for width in widths {
    tab.resize(width, 800)
    expect not tab.overflows_horizontally(css("button:not(.figure), .label, .vacancy"))
  }
}

test "clicking about at random breaks nothing" {
  set_time_limit(120s)
  tab = open_tab("/")
  tab.run_random_steps(80)
  expect tab.count(css(".resident")) == 18
}
