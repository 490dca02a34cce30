import test_tabs { BrowserTab, css, open_tab, role, wait }
import ./game { Game, Seed }
import ./seasons { plainly_until }
import ./visits {
  bucks, hurry_through, log_lines, measure_all, open_season, plain_week, replace_save, saved_text,
}

with test_tabs

// Mozart ties with his brother for the longest reading, and was drawn first.
const village_fair: List<Text> = [
  "Himself Mozart 187?!", "Mother Clara 158?", "Father Handel 138",
  "Sister Ethel 166?", "Sister Imogen 153?", "Brother Chopin 187?",
  "Himself Apollo 178?", "Mother Hera 172?", "Father Zeus 152",
  "Sister Athena 158?", "Sister Iris 151?", "Brother Hermes 143?",
]

fn at_village_fair() -> BrowserTab { open_season(plainly_until(4)) }

test "the village fair opens in week 4, with two bucks and their families' readings" {
  set_time_limit(2m)
  tab = open_season(Game(77))
  for week in 1..=3 {
    expect tab.count(css(".stall")) == 0
    plain_week(tab, week)
  }

  for _ in 0..2 {
    expect tab.is_visible("The village fair") and tab.texts(css(".stall li")) == village_fair
    expect tab.texts(css(".stall .name")) == ["Mozart ♂", "Apollo ♂"]
    expect tab.texts(css(".stall .likely")) == ["143–167 mm", "149–171 mm"]
    expect tab.count(css(".stall .portrait")) == 2 and tab.count(css(".shed .resident")) == 18
    expect tab.is_visible("6 measurements left") and tab.count(css(".ranked")) == 20
    expect tab.is_visible("Twelve new kits. Whose ears will you measure?")
    tab.click(role(:tab, "Every reading"))
    expect tab.count(css(".log .tape-tag")) == 30
    expect tab.texts(css(".log td")).count(text => text.starts_with("seller's: ")) == 12
    tab.reload()
  }
}

test "the same two are for sale if nothing was measured and the founders were kept" {
  tab = open_season(Game(77))
  for week in 1..=3 { hurry_through(tab, week) }
  expect tab.is_visible(css(".hutch .name", text: "Agnes ♀"))
  expect tab.texts(css(".stall li")) == village_fair
}

test "a first visit's season has fairs" {
  tab = open_tab("/")
  for week in 1..=3 { hurry_through(tab, week) }
  expect tab.is_visible("The village fair")
}

test "each later fair has a stall of its own, and no other week has one" {
  week = each(5..=10)
  tab = open_season(plainly_until(week))
  expect tab.texts(css(".stall :is(h2, h3)")) == match week {
    6 => ["The county fair", "The tape's pick of 40 families", "The book's pick of the other 39"]
    8 => [
      "The national fair",
      "The tape's pick of 160 families",
      "The book's pick of the other 159",
    ]
    else => List<Text>()
  }
}

// What each pen says of its buck: whose pick he is, his seller's reading and his range.
fn pens(tab: BrowserTab) -> List<Text> {
  tab.texts(css(".pen :is(h3, .crate .tape-tag, .name, .likely)"))
    .chunks(4)
    .map(parts => parts.join("|"))
}

// Chopin and Trent are each from the last family that was drawn.
test "the last of the national fair's families can have either pick" {
  (seed, tapes, books) = each(
    (Seed(157), "225?!|Chopin ♂|156–182 mm", "210|Hermes ♂|178–197 mm"),
    (74, "239?!|Apollo ♂|143–168 mm", "178|Trent ♂|161–180 mm"),
  )

  expect pens(open_season(plainly_until(8, Game(seed))))
    == ["{tapes}|The tape's pick of 160 families", "{books}|The book's pick of the other 159"]
}

test "a seller's absurd reading shows as it was taken, at the stall and at the show" {
  set_time_limit(2m)
  tab = open_season(plainly_until(8, Game(225)))
  expect pens(tab)[0] == "298?!|Humber ♂|163–188 mm|The tape's pick of 160 families"
  expect tab.texts(css(".stall li"))[0] == "Himself Humber 298?!"

  for week in 8..=10 { plain_week(tab, week) }
  expect log_lines(tab).has("8 Humber 298?!")
  expect tab.texts(css(".offers td")).chunks(6).map(cells => cells.join("|"))[4]
    == "national|Humber|298?!|176|182|No"
  expect tab.texts(css(".lesson .figure"))[2] == "247 mm"
  expect tab.texts(css(".lesson p"))[2].contains(" Bonnet ")
  tab.click(css(".offers button", text: "Humber"))
  expect tab.texts(css(".story li:nth-child(4) .tape-tag")) == ["298?!"]
}

test "buying needs an empty hutch, and only one of the two may have one" {
  tab = at_village_fair()
  tab.click("Fill from the book")
  saved = saved_text(tab)
  tab.click("Buy Mozart")
  expect tab.is_visible("There's no room for Mozart. Let one of your three bucks go first.")
  expect saved_text(tab) == saved and bucks(tab) == ["Assam", "Oolong", "Damson"]

  for button in ["Let Oolong go", "Buy Mozart"] { tab.click(button) }
  expect bucks(tab) == ["Assam", "Mozart", "Damson"]
  expect tab.texts(css(".outlook")).map(text => text.contains("kin")) == [true, false, true]

  for button in ["Let Assam go", "Buy Apollo"] { tab.click(button) }
  expect tab.is_visible("You may have only one buck from a fair. Let Mozart go to buy Apollo.")
  expect bucks(tab) == ["-", "Mozart", "Damson"]
  tab.click("Fill from the book")
  tab.reload()
  expect bucks(tab) == ["Assam", "Mozart", "Damson"]

  for button in [each("Let Mozart go", "Buy Mozart"), "Buy Apollo"] { tab.click(button) }
  expect bucks(tab) == ["Assam", "Apollo", "Damson"]
}

test "a bought buck can be dragged, and is bred where he's put" {
  tab = at_village_fair()
  for button in ["Buy Apollo", "Fill from the book"] { tab.click(button) }

  // The stall makes the page longer, so the pairs are stuck to the bottom of the window.
  tab.point_at(css(".tenant", text: "Apollo"), 40.0, 10.0)
  tab.pointer_down()
  for x in [100.0, 300.0, 500.0] {
    tab.point_at(css(`[data-sex="buck"]`), x, 16.0)
    wait(300ms)
  }

  tab.pointer_up()
  expect bucks(tab) == ["Assam", "Oolong", "Apollo"]
  for button in ["Breed generation 4", "Breed anyway"] { tab.click(button) }
  expect tab.texts(css(".hutch .name"))[5] == "Apollo ♂"
}

test "a bought buck joins the shed like any parent, and the other goes home" {
  tab = at_village_fair()
  expect tab.count("Measure Mozart") == 1 and tab.count("Measure Chopin") == 0
  measure_all(tab, ["Mozart", "Mozart"])
  expect tab.is_visible("4 measurements left") and tab.texts(css(".stall li")) == village_fair
  expect tab.count(css(`[aria-label="Mozart, a buck"] .tape-tag`)) == 3
  tab.click("Buy Apollo")
  hurry_through(tab, 4)

  expect tab.count(css(".stall")) == 0 and tab.count(css(".resident")) == 18
  expect tab.texts(css(".shelf:first-of-type .name")).size == 6
  expect tab.texts(css(".shelf:first-of-type .hutch .name"))[1] == "Apollo ♂"
  expect ["Measure", "Keep", "Buy"].all(verb => tab.count("{verb} Mozart") == 0)
  for button in ["Measure Apollo", "Keep Apollo"] { tab.click(button) }
  expect tab.is_visible("5 measurements left") and bucks(tab) == ["Apollo", "-", "-"]
}

test "last fair's buck can be kept beside one from this fair" {
  tab = at_village_fair()
  for (week, button) in [(4, "Buy Apollo"), (5, "Keep Apollo")] {
    tab.click(button)
    hurry_through(tab, week)
  }

  for button in ["Keep Apollo", css(".pen:last-child [aria-pressed]")] { tab.click(button) }
  expect bucks(tab) == ["Apollo", tab.texts(css(".pen:last-child li button"))[0], "-"]
}

test "a tab that missed another's purchase can't buy the second buck" {
  (first, second) = (at_village_fair(), open_tab("/"))
  first.click("Buy Mozart")
  elsewhere = saved_text(first)
  first.click("Let Mozart go")
  replace_save(second, elsewhere, is_heard: false)
  expect bucks(second) == ["-", "-", "-"]
  second.click("Buy Apollo")
  expect saved_text(second) == elsewhere and bucks(second) == ["Mozart", "-", "-"]
}

test "on a phone, breeding brings the stall into view, and it fits" {
  tab = open_season(plainly_until(7))
  tab.resize(each(320, 360, 390), 740)
  hurry_through(tab, 7)
  (sign, buy) =
    (tab.bounding_box(css(".stall h2")), tab.bounding_boxes(css(".stall [aria-pressed]"))[0])
  expect sign.y >= 0.0 and buy.y + buy.height <= 740.0
  expect ["html", ".stall", ".pen:last-child .pedigree"].all(
    part => not tab.overflows_horizontally(css(part))
  )
}
