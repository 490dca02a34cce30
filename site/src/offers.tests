import test_tabs { css, role }
import ./estimate
import ./seasons { after_buying, plainly_until }
import ./visits { open_season, tag_of }

with test_tabs

test "each buck for sale is shown with his seller's reading, the book of his week, and the truth" {
  season = plainly_until(11, after_buying())
  (herd, truths) = (season.herd, season.truths() else panic("the season isn't over"))
  var expected = List<Text>()
  for (week, fair) in [(4, "village"), (6, "county"), (8, "national")] {
    // This is the book as it stood when that week's pairs were bred.
    guesses =
      estimate.from_readings(herd.rabbits, herd.readings.filter(taken => taken.week <= week))
    for id in herd.for_sale(week) {
      (name, sellers) =
        (herd.rabbits[id].name, herd.readings.filter(taken => taken.rabbit == id)[0])
      bought = if name == "Apollo" { "Yes" } else { "No" }
      expected.push(
        "{fair}|{name}|{tag_of(sellers)}|{guesses[id].best}|{truths[id].inherited_mm}|{bought}"
      )
    }
  }

  tab = open_season(season)
  rows = tab.texts(css(".offers td")).chunks(6).map(cells => cells.join("|"))
  expect tab.is_visible("At the fairs") and rows == expected and rows.size == 6

  // Apollo's young have moved the book since.
  expect rows[1].starts_with("village|Apollo|178?|160|")
    and estimate.as_of(herd, 10)[64].best != 160
  tab.click(css(".offers button", text: "Mozart"))
  expect tab.is_visible(role(:dialog, "Mozart's page"))
}

test "the table fits a phone" {
  tab = open_season(plainly_until(11))
  tab.resize(360, 740)
  expect ["html", ".offers .entries"].all(part => not tab.overflows_horizontally(css(part)))
}
