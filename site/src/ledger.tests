import test_tabs { BrowserTab, css, in_row, role, wait }
import ./samples { reading }
import ./seasons { busy_season, plainly_until, season_with }
import ./visits { first_readings, hutches, log_lines, measure_all, open_season, tag_of }
import ./windows { windows }

with test_tabs

test "the ranking has each rabbit's tape average, best guess and range" {
  tab = open_season()
  measure_all(tab, first_readings)
  tab.click("Keep Monty")
  names = tab.texts(css(".ranked"))
  expect names.size == 18
    and names[..3] == ["Brie ♀", "Stilton ♂", "Mabel ♀"]
    and names[17] == "Basil ♂"
  expect tab.texts(css(".ledger td .in-book"))[..3] == ["158", "155", "154"]
  expect tab.texts(css(".ranked.kept")) == ["Monty ♂"]

  // Rosemary's 147 and 156 come to 152.
  expect tab.texts(css(".on-tape")).filter(mm => mm != "") == ["172", "164", "155", "152", "140"]

  // Brie's range is 145 to 170, on an axis from 130 to 180.
  expect tab.attribute(in_row("Brie ♀", css(".band")), "x1") == "30%"
  expect tab.attribute(in_row("Brie ♀", css(".band")), "x2") == "80%"
  expect tab.attribute(in_row("Brie ♀", css(".guess")), "cx") == "56%"
}

test "sorting the ranking by the tape leaves the unmeasured last, and the book's choice as it was" {
  tab = open_season(plainly_until(2))
  for (names, lengths) in [
    ("Clipper ♂, Dinghy ♀, Damson ♂", "157, 163, 209"),
    ("Damson ♂, Dinghy ♀, Clipper ♂", "209, 163, 157"),
  ] {
    tab.click(css(".ledger th button", text: "Tape"))
    expect tab.texts(css(".ranked"))[..3].join(", ") == names
    expect tab.texts(css(".on-tape")).filter(mm => mm != "").join(", ") == lengths
  }

  tab.click("Fill from the book")
  expect hutches(tab) == ["Dinghy", "Scarlet", "Amber", "Damson", "Indigo", "Cobalt"]
}

test "readings stay in the book after their rabbits have left" {
  tab = open_season()
  tab.click(role(:tab, "Every reading"))
  expect tab.is_visible("Nothing yet. Measure a rabbit, and it goes in the book for good.")
  measure_all(tab, first_readings)
  tab.click("Fill from the book")
  tab.click("Breed generation 1")
  expect tab.count("Measure Rosemary") == 0
  expect not tab.overflows_horizontally(css(".log"))
  expect tab.texts(css(".log .tape-tag")) == ["156?", "155?", "164?!", "172?", "140?", "147?"]
  expect tab.texts(css(".log td")).filter(text => text != "")[..4]
    == ["1", "Rosemary", "156?", "shuffled about"]
}

test "a full book lists all sixty readings as they were taken, however it's sorted" {
  herd = busy_season().herd
  tab = open_season(busy_season())
  tab.click(role(:tab, "Every reading"))
  expect log_lines(tab) == herd.readings.reversed()
    .map(taken => "{taken.week} {herd.rabbits[taken.rabbit].name} {tag_of(taken)}")

  // The very first reading can be scrolled to.
  tab.scroll_by(css(".log"), 0.0, 5000.0)
  wait(1s)
  (frame, oldest) =
    (tab.bounding_box(css(".log")), tab.bounding_box(css(".log .tape-tag", text: "1")))
  expect frame.y < oldest.y and oldest.y + oldest.height < frame.y + frame.height

  tab.click(css(".log th button", text: "Tape"))
  expect tab.texts(css(".log .tape-tag")) == herd.readings.sorted_by(taken => taken.mm).map(tag_of)
}

// A wild 230 earns Rosemary 80 × 144/1080 mm, and a still 180 earns Brie 30 × 144/244 mm.
test "the margin speaks up when the tape and the book disagree" {
  expect not open_season().has_text(css(".margin-note"), "Tape or family?")
  tab = open_season(season_with([reading(6, 230, :wild), reading(10, 180)]))
  expect tab.texts(css(".margin-note")) == [
    "Tape or family? No doe averages more than Rosemary's 230 mm on the tape. But with kin and wriggles counted, the book expects 161 from Rosemary, and 168 from Brie.",
  ]
}

test "the margin doesn't say that nobody beats 200 mm when a tag says 230" {
  readings = [
    reading(6, 200, :wild), reading(7, 230, :wild), reading(7, 120, :wild), reading(10, 180),
  ]
  tab = open_season(season_with(readings))
  expect tab.has_text(css(".margin-note"), "No doe averages more than Rosemary's 200 mm")
}

test "a dispute shows once: above the pairs on a phone, and in the book beside them on a desktop" {
  tab = open_season(season_with([reading(6, 230, :wild), reading(10, 180)]))
  width = each(390, 844, 1280)
  tab.resize(width, 390)
  expect tab.screen().split_text("Tape or family?").list().size == 2
  expect tab.is_visible(css(".ledger .disputed")) == (width == 1280)
  if width < 1280 {
    note = tab.bounding_box(css(".above-pairs"))
    expect note.height > 0.0 and note.y + note.height <= tab.bounding_box(css(".pairs")).y
  }
}

fn expect_note_just_above_pairs(tab: BrowserTab) {
  (note, pairs) = (tab.bounding_box(css(".above-pairs")), tab.bounding_box(css(".planner")))
  expect 0.0 <= pairs.y - (note.y + note.height) <= 16.0
}

test "on a tablet, the dispute is on the screen with the pairs, and the last kit can be measured" {
  (week, width, height) =
    each((4, 1024, 768), (4, 768, 950), (4, 820, 1100), (4, 1160, 700), (3, 1024, 768))
  season = plainly_until(week)
  tab = open_season(season)
  tab.resize(width, height)

  // A test's click may scroll the page first, which a player's doesn't.
  tab.fire_event("Fill from the book", "click")
  expect tab.count(css(".tenant")) == 6 and tab.bounding_box(css("#masthead")).y >= 0.0
  expect tab.has_text(
    css(".above-pairs"),
    if week == 4 {
      "155 from Damson, and 160 from Apollo."
    } else {
      "149 from Dinghy, and 152 from Comma."
    },
  )

  expect_note_just_above_pairs(tab)
  note = tab.bounding_box(css(".above-pairs"))
  expect note.y >= 0.0 and note.y + note.height <= F64(height)

  tab.click("Measure {season.herd.rabbits[season.herd.kits(week)[11]].name}")
  expect tab.is_visible("5 measurements left")
}

test "wherever the book is below the pairs, the dispute is just above them, however far it's scrolled" {
  set_time_limit(2m)
  tab = open_season(plainly_until(each(3, 4)))
  for (width, height) in windows {
    tab.resize(width, height)
    is_book_below = tab.bounding_box(css(".ledger")).x < tab.bounding_box(css(".actions")).x
    expect tab.is_visible(css(".above-pairs")) == is_book_below
    if not is_book_below { continue }

    for distance in [-5000.0, 100.0, 200.0, 400.0, 800.0] {
      tab.scroll_by(css("html"), 0.0, distance)
      wait(1s)
      expect_note_just_above_pairs(tab)

      // Pointing fails if something else is on top.
      note = tab.bounding_box(css(".above-pairs"))
      if 0.0 <= note.y and note.y + note.height <= F64(height) {
        for y in [2.0, note.height - 2.0] { tab.point_at(css(".above-pairs"), note.width / 2.0, y) }
      }
    }
  }
}

test "neither the dispute nor the pairs cover a rabbit's button that has the focus" {
  set_time_limit(2m)
  season = plainly_until(each(3, 4))
  tab = open_season(season)
  tab.click("Fill from the book")
  for (width, height) in [(768, 576), (1024, 768)] {
    tab.resize(width, height)
    tab.focus("How to play")
    for id in season.herd.candidates(season.herd.week) {
      button = "Measure {season.herd.rabbits[id].name}"
      tab.focus(button)
      found = tab.bounding_box(button)
      expect found.y >= 0.0 and found.y + found.height <= F64(height)
      expect not tab.bounding_boxes(css(".above-pairs, .planner")).any(box => box.overlaps(found))
    }
  }
}

test "at 1366 by 768, the fair's dispute is in the book and nowhere else" {
  tab = open_season(plainly_until(4))
  tab.resize(1366, 768)
  expect tab.has_text(css(".ledger .margin-note"), "155 from Damson, and 160 from Apollo.")
  expect tab.screen().split_text("Tape or family?").list().size == 2
}

test "the bucks for sale are marked in the ranking, and count for the margin's dispute" {
  tab = open_season(plainly_until(4))
  expect tab.count(css(".for-sale")) == 2
  expect tab.texts(in_row("Mozart ♂", css(".for-sale, .on-tape, .in-book")))
    == ["for sale", "187", "155"]
  expect tab.has_text(css(".margin-note"), "155 from Damson, and 160 from Apollo.")
  tab.click("Buy Apollo")
  expect tab.texts(css(".for-sale")) == ["bought", "for sale"]
  for width in [360, 1280] {
    tab.resize(width, 800)
    expect not tab.overflows_horizontally(css(".ledger .entries"))
  }
}

test "the sellers' readings stay in the book as they were taken, though nothing was bought" {
  tab = open_season(plainly_until(4))
  at_stall = tab.texts(css(".pedigree .tape-tag"))
  later = open_season(plainly_until(10))
  later.click(role(:tab, "Every reading"))
  lines = later.texts(css(".log td"))
    .chunks(4)
    .filter(cells => cells[0] == "4" and cells[3].starts_with("seller's"))
  expect lines.map(cells => cells[2]).sorted() == at_stall.sorted() and lines.size == 12
  expect lines[11] == ["4", "Clara", "158?", "seller's: fidgeted"]
  expect later.count(css(".log .tape-tag.sellers")) == 36
}
