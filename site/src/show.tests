import test_tabs { css }
import ./game { Game, Seed }
import ./rivals { Rival }
import ./seasons { busy_show, majors_show, plainly_until }
import ./visits { hurry_through, log_lines, measure_plainly, open_season, tag_of }

with test_tabs

// Generation ten is the last twelve rabbits in the book.
fn final_mm(rival: Rival) -> Int {
  truths = rival.play(30, has_fairs: false).truths() else panic("the season isn't over")
  (truths[126..].sum(truth => truth.inherited_mm) + 6) / 12
}

test "the show comes after the tenth generation, even with nothing measured" {
  set_time_limit(2m)
  has_fairs = each(true, false)
  tab = open_season(Game(30, has_fairs))
  for week in 1..=10 {
    expect tab.count(css(".show")) == 0
    hurry_through(tab, week)
  }

  expect tab.is_visible("Show day")
    and tab.count(css(".show")) == 1
    and tab.count(css(".shed")) == 0
  expect tab.is_visible("No rabbit was measured this season.") == not has_fairs
  expect tab.is_visible("You never took the tape out of its drawer.")

  // A seller's reading is enough to start an argument.
  expect tab.is_visible("The book never had to argue with a spectacular reading.") == not has_fairs
}

test "a player who chose just as the Major did shares his place" {
  tab = open_season(majors_show())
  expect tab.texts(css(".breeder")) == ["Mrs. Ledger", "You", "Major Tapsell", "Little Dot"]
  expect tab.texts(css(".rosette")) == ["1st", "2nd", "2nd", "4th"]
  expect tab.texts(css(".score"))
    == [Rival.bookworm, :showman, :showman, :dreamer].map(rival => "{final_mm(rival)} mm")
  expect tab.is_visible("The second longest ears in town")
}

test "first, third and last place each have a headline of their own" {
  set_time_limit(2m)
  (seed, score, headline) = each(
    (Seed(2), "209 mm", "The longest ears in town!"),
    (5, "153 mm", "A respectable third"),
    (4, "173 mm", "Highly commended for temperament"),
  )

  tab = open_season(plainly_until(11, Game(seed)))
  expect tab.texts(css(".tent h2, .own .score")) == [headline, score]
  if seed == 4 {
    expect tab.texts(css(".plinth > :not(small)"))[3..9]
      == ["2nd", "Major Tapsell", "176 mm", "2nd", "Little Dot", "176 mm"]
  }
}

// These figures were worked out from the saved season by a separate program, which inverts the
// whole covariance matrix.
test "the show's figures are right" {
  tab = open_season(majors_show())
  expect tab.is_visible("151 mm to 175 mm")
  expect tab.attribute(css(".own g:first-of-type > .ear > .fur"), "d")?.contains(" 0 -53 C") == true
  expect tab.texts(css(".lesson .figure")) == ["Book 6, tape 5", "150 of 180", "105 mm", "Tweed"]
  lessons = tab.texts(css(".lesson p"))
  expect lessons[0].ends_with(" 11 times. This is how often each named the better rabbit.")
  expect lessons[2]
    == "In week 8, Assam kicked the tape across the shed. Those ears were really 178 mm long."
  expect lessons[3] == "Left in week 3 with 184 mm to pass on, while you kept Crumble, who had 142."
}

test "the show lists all sixty readings as they were taken" {
  season = busy_show()
  tab = open_season(season)
  expect log_lines(tab) == season.herd.readings.reversed()
    .map(taken => "{taken.week} {season.herd.rabbits[taken.rabbit].name} {tag_of(taken)}")
}

// The player ignores the fairs, so they add only to the counts of ranges and readings.
test "ten plain weeks take the herd from 144 mm to 177, and the show counts the fairs" {
  set_time_limit(5m)
  tab = open_season(Game(77))
  for week in 1..=10 {
    measure_plainly(tab)
    tab.click("Fill from the book")
    news = tab.texts(css(".news"))[0]
    if week == 4 {
      expect news.starts_with("Turnip ") and news.ends_with(": 138 mm.")
      expect tab.texts(css(".tenant"))
        == ["Jasmine", "Comma", "Matcha", "Trilby", "Damson", "Oolong"]
    }

    if week == 10 {
      expect news.starts_with("Orzo ") and news.ends_with(": 175 mm.")
    }

    tab.click("Breed generation {week}")
  }

  expect tab.is_visible("144 mm to 177 mm")
  figures = tab.texts(css(".lesson .figure"))
  expect figures[1].ends_with(" of 186") and figures[2] == "209 mm"
  expect tab.texts(css(".lesson p"))[2].contains(" Damson ")
  expect tab.count(css(".log .tape-tag")) == 96 and tab.count(css(".member")) == 138
  expect tab.texts(css(".offers td:last-child")) == List.filled(6, "No")
}
