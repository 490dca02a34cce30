import test_tabs { BoundingBox, BrowserTab, css, role, wait }
import ./game { Game }
import ./plan { Plan }
import ./rivals { Rival }
import ./samples { reading }
import ./seasons {
  after_buying, breed_by_book, breed_youngest, majors_show, plainly_until, season_with,
}
import ./visits { hurry_through, open_season }

with test_tabs

// A still 211 puts Brie at 186 and her parents at 168, on an axis from 140 to 190. She's the fifth
// of twelve in the second of two columns, and Mabel is the third of six in the first.
test "during the season, the tree draws the book's guesses and joins kits to their parents" {
  tab = open_season(season_with([reading(10, 211)]))
  expect tab.count(css(".member")) == 18 and tab.count(css(".member.bred")) == 6
  expect tab.attribute(css(`[data-tip="Brie: 186 mm"]`), "cy") == "8%"
  expect tab.attribute(css(`[data-tip="Brie: 186 mm"]`), "cx") == "70.31%"
  expect tab.attribute(css(`.bred[data-tip="Mabel: 168 mm"]`), "cx") == "21.88%"
  expect tab.count(css(`.tie[x2="70.31%"][y2="8%"][y1="44%"]`)) == 2
  expect tab.count(css(`.tie[x1="21.88%"]`)) == 4
}

test "at the show, the tree draws the truth" {
  tab = open_season(majors_show())
  expect tab.count(css(".member")) == 138

  // The axis runs from 120 to 200.
  expect tab.attribute(css(`.member:not(.bred)[data-tip="Tweed: 184 mm"]`), "cy") == "20%"
}

// The Major's averages were worked out from his saved season by a separate program.
test "each breeder's trail follows their own herd" {
  tab = open_season(Rival.dreamer.play(30, has_fairs: false))
  for i, mm in [151, 148, 156, 161, 162, 165, 165, 166, 168, 170, 175] {
    dot = css(`.trail[data-breeder="showman"] circle` + ":nth-of-type({i + 1})")
    expect tab.attribute(dot, "data-tip") == "Major Tapsell: {mm} mm"
  }

  level_with_170 = tab.attribute(css(".race text", text: "170"), "y")
  expect tab.attribute(css(`[data-tip="Major Tapsell: 170 mm"]`), "cy") == level_with_170
}

test "the generations born so far fill the tree's width, each over its own number" {
  tab = open_season(Game(77))
  tab.resize(each(1280, 390), 800)
  hurry_through(tab, 1)
  expect tab.is_visible("Each column is a generation")
  expect tab.texts(css(`.tree text[y="100%"][text-anchor="middle"]`)) == ["Founders", "Start", "1"]
  expect not tab.overflows_horizontally(css(".scroller"))

  plot = tab.bounding_box(css(`.tree svg[role="group"]`))
  for (name, title, third) in [
    ("Agnes", "Founders", 0.0), ("Ribbon", "Start", 1.0), ("Scarlet", "1", 2.0),
  ] {
    for part in [css(`[data-tip="` + name + `: 150 mm"]`), css(".tree text", text: title)] {
      expect (3.0 * (tab.bounding_box(part).x - plot.x) / plot.width).floor() == third
    }
  }
}

// With nothing measured, a whole generation is level.
test "on a phone, each dot of a litter that is level opens its own page" {
  var season = Game(77)
  for _ in 1..10 { breed_youngest(edit season) }
  tab = open_season(season)
  tab.resize(390, 800)
  for id in season.herd.kits(10)[..4] {
    name = season.herd.rabbits[id].name
    tab.click("{name}: 150 mm")
    expect tab.is_visible(role(:dialog, "{name}'s page"))
    tab.click("Close")
  }
}

// A click or a tap then lands there, and doesn't look for a part of the dot that's uncovered.
// Pointing fails if something else is on top.
fn point_at_middle(tab: BrowserTab, dot: Str) {
  box = tab.bounding_box(dot)
  tab.point_at(dot, box.width / 2.0, box.height / 2.0)
}

test "the middle of every dot opens its own rabbit's page, in week 10 and at the show" {
  set_time_limit(10m)
  (week, width, dots) = each((10, 390, 126), (10, 1024, 126), (11, 390, 138))
  tab = open_season(plainly_until(week), has_touch_screen: width == 390)
  tab.resize(width, 800)
  tab.set_frame_rate(4)
  expect tab.count(css(".member")) == dots
  for i in 0..dots {
    dot = css("#tree-{i}")
    name = tab.name_of(dot).cut(':').0
    point_at_middle(tab, dot)
    if width == 390 { tab.tap(dot) } else { tab.click(dot) }
    expect tab.is_visible(role(:dialog, "{name}'s page"))
    tab.click("Close")
    wait(500ms)
  }
}

// Nothing is measured, so each litter is level, and a buck is bought at every fair.
fn crowded_until(week: Int) -> Game {
  var season = Game(77)
  while season.herd.week < week {
    var chosen = Plan()
    if season.herd.for_sale(season.herd.week).first() is some(buck) {
      _ = chosen.buy(season.herd, buck)
    }

    breed_by_book(edit season, chosen)
  }

  season
}

test "in every week, no dot reaches the middle of another, however level they are" {
  set_time_limit(3m)
  tab = open_season(crowded_until(each(1..=11)))
  dots = tab.count(css(".member"))
  for width in [1400, 1024, 320] {
    tab.resize(width, 800)

    // A dot's radius is 4, and a pointer may be rounded to a whole pixel.
    var middles = tab.bounding_boxes(css(".member")).map(box => box.x + box.width / 2.0)
    middles.sort_with((a, b) => a < b)
    for i in 1..dots { expect middles[i] - middles[i - 1] > 4.75 }
  }

  // The dot that the pointer comes from is swollen.
  for i in reverse dots - 13..dots { point_at_middle(tab, css("#tree-{i}")) }
}

test "one dot's tooltip doesn't keep the pointer from the dots under it" {
  set_time_limit(2m)
  tab = open_season(plainly_until(11))
  tab.resize(1024, 800)
  tab.hover(css(".axis-title"))
  wait(1s)
  var tried = 0
  for from in 20..138 by 20 {
    point_at_middle(tab, css("#tree-{from}"))
    wait(1s)
    tip = tab.bounding_box(role(:tooltip))
    middles = tab.bounding_boxes(css(".member"))
      .map(box => BoundingBox { x: box.x + 4.0, y: box.y + 4.0, width: 0.1, height: 0.1 })
    under = middles.find_where(middle => middle.overlaps(tip)) else continue
    point_at_middle(tab, css("#tree-{under}"))
    tried += 1
  }

  expect tried >= 3
}

// Whether all of these lie between the tree's left and right edges.
fn is_in_view(tab: BrowserTab, target: Str) -> Bool {
  (frame, boxes) = (tab.bounding_box(css(".scroller")), tab.bounding_boxes(target))
  not boxes.is_empty()
    and boxes.all(box => frame.x <= box.x and box.x + box.width <= frame.x + frame.width)
}

test "on a phone, the tree opens at the newest generation each week, with its scale in view" {
  set_time_limit(2m)
  var season = Game(77)
  for _ in 1..9 { breed_youngest(edit season) }
  tab = open_season(season)
  tab.resize(390, 800)
  (founder, scale) = (css("#tree-0"), css(".tree .lengths text"))
  for week in 9..=11 {
    expect is_in_view(tab, css(".member:nth-last-of-type(-n + 12)"))
    expect is_in_view(tab, scale) and not is_in_view(tab, founder)

    tab.scroll_by(css(".scroller"), -2000.0, 0.0)
    wait(1s)
    expect is_in_view(tab, scale) and is_in_view(tab, founder)
    if week < 11 { hurry_through(tab, week) }
  }
}

// Week 5 has six columns, and generation 3's is the fifth.
test "a bought buck has a dot of his own kind among that week's kits, joined only to his young" {
  tab = open_season(after_buying())
  expect tab.count(css(".member")) == 6 + 5 * 12 + 1
    and tab.count(css(`[data-tip^="Mozart:"]`)) == 0
  expect tab.name_of(css(".member.bought")) == "Apollo: 160 mm, bought at the village fair"
  expect tab.attribute(css(".tree text", text: "3"), "x") == "75%"
  expect tab.attribute(css(".member.bought"), "cx") == "82%"
  expect tab.count(css(`.tie[x1="82%"]`)) == 4 and tab.count(css(".tie")) == 2 * 5 * 12
  tab.click(css(".member.bought"))
  expect tab.is_visible(role(:dialog, "Apollo's page"))
}

test "at the fair, a buck has a dot just while he has a hutch" {
  tab = open_season(plainly_until(4))
  for (button, dots) in [("Measure Apollo", 54), ("Buy Apollo", 55), ("Let Apollo go", 54)] {
    tab.click(button)
    expect tab.count(css(".member")) == dots and tab.count(css(".member.bought")) == dots - 54
  }
}

test "fairs at which nothing is bought leave the tree as it would be without them" {
  places = [true, false].map(has_fairs => {
    tab = open_season(plainly_until(9, Game(77, has_fairs)))
    List.filled_by(
      6 + 9 * 12,
      i => ["cx", "cy", "data-tip"].map(name => tab.attribute(css("#tree-{i}"), name)),
    )
  })

  expect places[0] == places[1]
}
