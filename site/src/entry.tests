import test_tabs { BrowserTab, css, open_tab, role }
import ./game { Game }
import ./samples { reading }
import ./seasons {
  after_buying, busy_season, majors_show, plainly_until, ribbons_show, season_with,
}
import ./visits { hurry_through, open_season, tag_of }

with test_tabs

// Mabel's 211 gives each of her kits 61 × 72/244 = 18 mm. Stilton's 168 is then no surprise.
test "a rabbit's page shows what each group of relatives adds" {
  tab = open_season(season_with([reading(12, 168), reading(2, 211), reading(0, 120)]))
  tab.click("Look up Brie")
  expect tab.is_visible("Born to Mabel and Monty in week 1, in the starting generation")
  expect tab.texts(css(".heard"))
    == ["1 reading", "Mabel 211", "Stilton 168", "0 readings", "0 readings"]
  expect tab.texts(css(".story .in-book")) == ["150", "168", "168", "168", "168"]

  // The axis runs from 130 to 190.
  expect tab.attribute(css(".story li:first-child .guess"), "cx") == "33.3%"
  expect tab.attribute(css(".story li:last-child .guess"), "cx") == "63.3%"

  // The two readings take 21.25 and 11.56 off a variance of 144, which leaves a margin of 13.51.
  expect tab.is_visible("Likely to pass on 154–182 mm")
  ranges = tab.texts(css(".story .labeled-range"))
  expect ranges[0] == "135–165" and ranges[4] == "154–182"
}

test "a page opens from the ranking too, and looking costs no time" {
  tab = open_season()
  tab.click(css(".ranked", text: "Agnes ♀"))
  expect tab.is_visible("One of your six founders")
  tab.press("escape")
  expect tab.count(role(:dialog)) == 0 and tab.is_visible("6 measurements left")
}

// Albert is a founder, and has been kept all season.
test "a rabbit's page accounts for every reading in a full book" {
  herd = busy_season().herd
  own = herd.readings.filter(taken => taken.rabbit == 1)
  young = herd.readings.filter(taken => herd.rabbits[taken.rabbit].birth?.parents.buck == 1)
  tab = open_season(busy_season())
  tab.click("Look up Albert")
  expect own.size > 3 and young.size > 3
  expect tab.texts(css(".story li:nth-child(4) .tape-tag")) == own.map(tag_of)
  expect tab.texts(css(".story li:nth-child(5) .tape-tag")) == young.map(tag_of)
  expect tab.texts(css(".heard"))[..3]
    == ["{60 - own.size - young.size} readings", "0 readings", "0 readings"]
}

test "a page that's left open doesn't come back in another season, as another rabbit's" {
  (first, second) = (open_season(), open_tab("/"))
  hurry_through(first, 1)
  first.click("Look up Pearl")
  for button in ["New season", "Start over"] { second.click(button) }
  hurry_through(first, 1)
  expect first.count(role(:dialog)) == 0
}

// Week 2 of a season in which Ribbon was measured and let go.
fn after_ribbon_left() -> BrowserTab {
  tab = open_season(Game(77))
  tab.click("Measure Ribbon")
  hurry_through(tab, 1)
  tab
}

fn dot(name: Str) -> Text { css(`.member[data-tip^="` + name + `:"]`) }

fn heading(tab: BrowserTab) -> List<Text> { tab.texts(css(".entry .heading :is(h2, p)")) }

test "a rabbit that has left still has a page, which gives the focus back to whatever opened it" {
  set_time_limit(2m)
  tab = after_ribbon_left()
  tab.click(role(:tab, "Every reading"))
  opener = each(css(".log button", text: "Ribbon"), dot("Ribbon"))
  way = each("click", "enter", "space")
  if way == "click" { tab.click(opener) } else { tab.press_in(opener, way) }
  expect heading(tab) == [
    "Ribbon ♀",
    "Born to Agnes and Albert in week 1, in the starting generation",
    "Left in week 1, for a pet home",
    "Likely to pass on 129–154 mm",
  ]
  expect tab.texts(css(".entry .tape-tag")) == ["124?"]

  if way == "enter" { tab.press("escape") } else { tab.click("Close") }
  expect tab.count(role(:dialog)) == 0 and tab.is_focused(opener)
}

test "a kit's page gives its generation, and doesn't say that it has left" {
  tab = after_ribbon_left()
  tab.click(dot("Scarlet"))
  expect heading(tab) == [
    "Scarlet ♀",
    "Born to Mabel and Monty in week 2, in generation 1",
    "Likely to pass on 135–165 mm",
  ]
}

// Her mother's fidgety 168 gives Peach 18 × 72/436 mm, and leaves a margin of 14.73.
test "a later reading of a relative moves the page of a rabbit that has left" {
  tab = after_ribbon_left()
  tab.click(dot("Peach"))
  expect tab.is_visible("Likely to pass on 135–165 mm")
  tab.click("Close")
  tab.click("Measure Mabel")
  expect tab.texts(css(".shed .tape-tag")) == ["168?"]
  tab.click(dot("Peach"))
  expect heading(tab)[2..] == ["Left in week 1, for a pet home", "Likely to pass on 138–168 mm"]
}

test "each name in a sorted log opens that rabbit's page" {
  tab = open_season(season_with([reading(10, 211), reading(0, 120), reading(12, 168)]))
  tab.click(role(:tab, "Every reading"))
  tab.click(css(".log th button", text: "Tape"))
  name = each("Brie", "Agnes", "Stilton")
  tab.click(css(".log button", text: name))
  expect tab.is_visible(role(:dialog, "{name}'s page"))
}

test "at the show, and not in any week before, a rabbit's page gives the truth" {
  set_time_limit(2m)
  tab = after_ribbon_left()
  for week in 2..=10 {
    tab.press_in(dot("Ribbon"), "enter")
    expect heading(tab)[3..] == ["Likely to pass on 129–154 mm"]
    tab.click("Close")
    hurry_through(tab, week)
  }

  // The newer lines are the sellers' 36.
  expect tab.texts(css(".log td")).filter(text => text != "")[4 * 36..]
    == ["1", "Ribbon", "124?", "heard the gate"]
  for opener in [css(".diary button", text: "Ribbon ♀"), css(".log button", text: "Ribbon")] {
    tab.click(opener)
    expect heading(tab)[2..] == [
      "Left in week 1, for a pet home",
      "Likely to pass on 129–154 mm",
      "Truly had 128 mm to pass on",
      "Nursery: warm, +1",
    ]

    tab.click("Close")
    expect tab.is_focused(opener)
  }
}

test "generation ten were born on show day, and each one's page has the truth that its dot has" {
  set_time_limit(2m)
  season = ribbons_show()
  truths = season.truths() else panic("the season isn't over")
  tab = open_season(season)
  for id in 126..138 {
    (name, mm) = (season.herd.rabbits[id].name, truths[id].inherited_mm)
    tab.click("{name}: {mm} mm")
    [title, birth, _, truth, _] = heading(tab) else panic("the page says too much or too little")
    expect title.starts_with("{name} ") and birth.ends_with(" on show day, in generation 10")
    expect truth == "Truly had {mm} mm to pass on"
    tab.click("Close")
  }
}

// The figures are those in diary.tests.
test "a partner's name in the diary opens a page, and so does a name in a ruling" {
  tab = open_season(majors_show())
  tab.click(role(:tab, "Week 3"))
  (place, name, mm, nursery) = each(
    (".diary .kept button", "Crumble", 142, "warm, +14"),
    (".ruling button", "Crumble", 142, "warm, +14"),
    (".ruling button", "Denim", 178, "drafty, −12"),
  )

  tab.click(css(place, text: name))
  expect heading(tab)[0] == "{name} ♂"
  expect heading(tab)[4..] == ["Truly had {mm} mm to pass on", "Nursery: {nursery}"]
}

test "on a phone, a long page opens at its top" {
  tab = open_season(busy_season())
  tab.resize(360, 667)
  tab.click("Look up Albert")
  expect tab.bounding_box(css(".entry h2")).y > tab.bounding_box(role(:dialog)).y
}

test "all twelve from a fair have pages that name it, and none is said to have left" {
  set_time_limit(2m)
  season = after_buying()
  tab = open_season(season)
  tab.click(role(:tab, "Every reading"))

  // The two newest readings are mine, of Mozart.
  for row in 3..=14 {
    tab.click(css(".log tbody tr:nth-child({row}) button"))
    [title, _, fair, _] = heading(tab) else panic("the page says too much or too little")
    fate = if title == "Apollo ♂" {
      "Bought"
    } else if title == "Mozart ♂" {
      "Unsold"
    } else {
      "Shown"
    }

    expect fair == "{fate} at the village fair in week 4"
    tab.click("Close")
  }
}

test "an unsold buck's page has his seller's reading and both of mine, and no truth" {
  tab = open_season(after_buying())
  tab.click(role(:tab, "Every reading"))
  tab.click(css(".log tbody tr:first-child button"))
  expect heading(tab)[..2] == ["Mozart ♂", "Born to Clara and Handel, in a seller's shed"]
  own = tab.texts(css(".story li:nth-child(4) .heard > span"))
  expect own.size == 3
    and own.filter(text => text.contains("seller")) == ["Mozart 187?! (seller's)"]
  expect not tab.has_text(role(:dialog), "Truly") and not tab.has_text(role(:dialog), "pet home")
}

test "a buck's page follows him from the stall to the shed, and then to a pet home" {
  tab = open_season(plainly_until(4))
  for (buttons, fate) in [(List<Text>(), "For sale"), (["Buy Apollo"], "Bought")] {
    for button in buttons + ["Look up Apollo"] { tab.click(button) }
    expect heading(tab)[2..]
      == ["{fate} at the village fair in week 4", "Likely to pass on 149–171 mm"]
    tab.click("Close")
  }

  hurry_through(tab, 4)
  for button in [
    "Fill from the book",
    "Let Apollo go",
    css(".shelf:last-child .nursery > :last-child [aria-pressed]"),
  ] {
    tab.click(button)
  }

  for button in [
    "Breed generation 5",
    "Breed anyway",
    role(:tab, "Every reading"),
    css(".log button", text: "Apollo"),
  ] {
    tab.click(button)
  }

  expect heading(tab)[2..4]
    == ["Bought at the village fair in week 4", "Left in week 5, for a pet home"]
}

test "at the show, the page of an unsold buck's mother has her truth" {
  season = plainly_until(11, after_buying())
  truth = (season.truths() else panic("the season isn't over"))[54]
  tab = open_season(season)
  tab.click(css(".log button", text: "Clara"))
  expect heading(tab)[..3]
    == ["Clara ♀", "A seller's breeding doe", "Shown at the village fair in week 4"]
  expect heading(tab)[4..] == [
    "Truly had {truth.inherited_mm} mm to pass on",
    "Nursery: {words.nursery(truth.nursery_mm)}",
  ]
}
