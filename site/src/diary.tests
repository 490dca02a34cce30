import test_tabs { BrowserTab, css, in_row, role }
import ./game { Game, Seed }
import ./rivals { Rival }
import ./seasons {
  after_buying, breed_youngest, busy_show, majors_show, plainly_until, ribbons_show,
}
import ./visits { open_season, tag_of }

with test_tabs

// The figures here were worked out from the saved season by a separate program.
test "a week's choices are shown with the book of that week, and the truth" {
  tab = open_season(majors_show())
  tab.click(role(:tab, "Week 3"))
  rows = tab.texts(css(".diary td")).chunks(7).map(cells => cells.join("|"))
  expect rows.size == 18
  expect rows[0] == "Denim ♂|Bred with Pearl|178|159|150–169|164|drafty, −12"
  expect rows[9] == "Tweed ♂|Pet home|184|156|143–170||drafty, −12"
  expect rows[12] == "Crumble ♂|Bred with Chiffon|142|155|143–166|174?|warm, +14"
  expect tab.is_visible(
    "The six that you kept truly averaged 159 mm, and the twelve that left averaged 155."
  )
  expect tab.texts(css(".ruling")) == [
    "The family was right. Crumble averaged 174 mm on the tape, and had 142 to pass on. The book preferred Denim, who had 178.",
  ]

  // The axis runs from 130 to 190, and the book gave Tweed 143 to 170.
  expect tab.attribute(in_row("Tweed ♂", css(".truth")), "x1") == "90%"
  expect tab.attribute(in_row("Tweed ♂", css(".band")), "x2") == "66.7%"
}

test "the diary admits it when the tape was right" {
  tab = open_season(majors_show())
  expect tab.texts(css(".ruling")) == [
    "The tape was right. Rosemary averaged 161 mm on the tape, and had 162 to pass on. The book preferred Brie, who had 158.",
  ]
}

test "a dead heat has its ruling in the diary, and is counted for neither side" {
  tab = open_season(plainly_until(11))
  expect tab.texts(css(`[aria-label="Tape or family?"] :is(.figure, p)`)) == [
    "Book 9, tape 0",
    "The book argued with a spectacular reading 10 times. This is how often each named the better rabbit, with 1 dead heat.",
  ]

  tab.click(role(:tab, "Week 5"))
  [does, bucks] = tab.texts(css(".ruling")) else panic("the week should have two rulings")
  expect does.starts_with("The family was right. Almond averaged ")
    and does.ends_with("and had 158 to pass on. The book preferred Jasmine, who had 168.")
  expect bucks.starts_with("A dead heat. Damson averaged ")
    and bucks.ends_with("and had 154 to pass on. The book preferred Hamlet, who had 154.")
}

// The rows are worked out from the pedigree, without the code that the diary uses.
test "every week lists its eighteen rabbits, each with its fate, its truth and its readings" {
  set_time_limit(2m)
  season = each(busy_show(), Rival.bookworm.play(30, has_fairs: false))
  rabbits = season.herd.rabbits
  truths = season.truths() else panic("the season isn't over")
  tab = open_season(season)
  for week in 1..=10 {
    var expected = List<Text>(), tags = List<Text>()
    for id, rabbit in rabbits {
      is_parent = rabbits.any(kit => kit.birth?.week == week and kit.is_kit_of(id))
      if rabbit.birth?.week != week and not is_parent { continue }
      next_kit = rabbits.first_where(kit => kit.birth?.week == week + 1 and kit.is_kit_of(id))
      fate = match next_kit?.birth?.parents {
        some(pair) => "Bred with {rabbits[pair.doe + pair.buck - id].name}"
        none => "Pet home"
      }

      taken = season.herd.readings.filter(reading => reading.rabbit == id and reading.week <= week)
      expected.push(
        "{words.title(rabbit)}|{fate}|{truths[id].inherited_mm}|{taken.map(tag_of).join("")}"
      )
      tags.append(taken.map(tag_of))
    }

    tab.click(role(:tab, "Week {week}"))
    rows = tab.texts(css(".diary td")).chunks(7).map(cells => (cells[..3] + [cells[5]]).join("|"))
    expect expected.size == 18 and rows.sorted() == expected.sorted()
    expect tab.count(css(".diary .kept")) == 6
      and tab.texts(css(".diary .tape-tag")).sorted() == tags.sorted()
  }
}

test "in a season of repeated readings, each ruling's figure is what it's said to be" {
  var season = Game(each(Seed(30), 31, 32)), repeats = 0
  for week in 1..=10 {
    for turn in 0..6 { _ = season.measure(season.herd.kits(week)[5 * (turn % 3)]) }
    breed_youngest(edit season)
  }

  tab = open_season(season)
  for week in 1..=10 {
    tab.click(role(:tab, "Week {week}"))
    for ruling in tab.texts(css(".ruling")) {
      sentence = ruling.cut_text(". ").1 else panic("a ruling has only its verdict")
      [name, verb, figure, ..] = sentence.split(' ').list() else panic("a ruling has no figure")
      lengths = season.herd.readings
        .filter(taken => taken.week <= week and season.herd.rabbits[taken.rabbit].name == name)
        .map(taken => taken.mm)
      mm = figure.to_int() else panic("{figure} isn't a length")
      is_average = 2 * (mm * lengths.size - lengths.sum()).abs() <= lengths.size
      expect if verb == "averaged" { is_average } else { lengths.has(mm) }
      if lengths.size > 1 { repeats += 1 }
    }
  }

  expect repeats > 0
}

fn fits_window(tab: BrowserTab, width: Int) -> Bool {
  tab.bounding_boxes(css(`.diary :is(td, td > *, .labeled-range > *, [role="tab"])`))
      .all(box => box.x >= 0.0 and box.x + box.width <= F64(width))
    and ["html", ".diary .entries"].all(part => not tab.overflows_horizontally(css(part)))
}

test "on a phone, a rabbit's whole row shows with no sideways scrolling" {
  tab = open_season(ribbons_show())
  tab.resize(390, 800)
  expect tab.texts(in_row("Ribbon ♀", css("td")))
    == ["Ribbon ♀", "Pet home", "128", "141", "129–154", "124?", "warm, +1"]
  expect fits_window(tab, 390)
}

test "a row with thirteen readings fits a phone, whichever way it's held" {
  tab = open_season(busy_show())
  tab.click(role(:tab, "Week 10"))
  expect tab.count(in_row("Albert ♂", css(".tape-tag"))) == 13
  for width in [360, 390, 844] {
    tab.resize(width, 800)
    expect fits_window(tab, width)
  }
}

test "a fair's week lists both bucks, and averages only those that were kept or left my shed" {
  set_time_limit(2m)
  is_buying = each(true, false)
  season = plainly_until(11, if is_buying { after_buying() } else { Game(77) })
  truths = season.truths() else panic("the season isn't over")
  tab = open_season(season)
  tab.click(role(:tab, "Week 4"))
  rows = tab.texts(css(".diary td")).chunks(7).list()
  expect rows.size == 20
  expect tab.texts(in_row("Mozart ♂", css("td")))[1..3]
    == ["Not bought", "{truths[58].inherited_mm}"]
  expect tab.texts(in_row("Apollo ♂", css("td")))[1..3] == [
    if is_buying { "Bought, bred with Comma" } else { "Not bought" },
    "{truths[64].inherited_mm}",
  ]

  kept = rows.filter(cells => cells[1].contains("red with")).filter_map(cells => cells[2].to_int())
  left = rows.filter(cells => cells[1] == "Pet home").filter_map(cells => cells[2].to_int())
  (count, word) = if is_buying { (13, "thirteen") } else { (12, "twelve") }
  expect kept.size == 6 and left.size == count
  (kept_mm, left_mm) = ((kept.sum() + 3) / 6, (2 * left.sum() + count) / (2 * count))
  expect tab.is_visible(
    "The six that you kept truly averaged {kept_mm} mm, and the {word} that left averaged {left_mm}."
  )

  tab.resize(360, 800)
  expect fits_window(tab, 360)
}
