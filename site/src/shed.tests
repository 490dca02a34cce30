import test_tabs { BrowserTab, css, open_tab, wait }
import ./samples { reading }
import ./seasons { plainly_until, season_with }
import ./visits { first_readings, measure_all, open_season, saved_season, tags_on }

with test_tabs

test "a first visit finds six hutches and twelve kits, none of them measured" {
  tab = open_tab("/")
  expect tab.count(css(".hutch .resident")) == 6 and tab.count(css(".nursery .resident")) == 12
  expect tab.texts(css(".likely")) == List.filled(18, "135–165 mm")
  expect tab.is_visible("6 measurements left") and tab.is_visible("Week 1 of 10")
}

// A fidgety 172 moves Brie up by 22 × 144/436 mm, and her parents and littermates by half of that.
test "one reading moves the whole family's ranges, and no other's" {
  tab = open_season()
  measure_all(tab, ["Rosemary", "Basil", "Brie"])
  expect tab.is_visible("Brie sniffed at the tape: 172 mm.")
  expect tags_on(tab, "Brie") == ["172?"]
  expect tab.is_visible("3 measurements left") and tab.count(css(".scrap.used")) == 3

  (stranger, kin, brie) = ("135–165 mm", "139–168 mm", "145–170 mm")
  expect tab.texts(css(".likely"))[6..13] == [kin, kin, brie, kin, kin, kin, stranger]
}

test "ears are drawn at the book's best guess, and outlined at the top of its range" {
  tab = open_season()
  ear = css(`[aria-label="Brie, a doe"] g:first-of-type > .ear > .fur`)
  expect tab.attribute(ear, "d")?.contains(" 0 -36 C") == true
  measure_all(tab, ["Rosemary", "Basil", "Brie"])
  expect tab.attribute(ear, "d")?.contains(" 0 -41 C") == true
  outline = css(`[aria-label="Brie, a doe"] g:first-of-type > .hope`)
  expect tab.attribute(outline, "d")?.contains(" 0 -50 C") == true
}

test "six readings use up the week, and a reload neither refunds nor changes them" {
  tab = open_season()
  measure_all(tab, first_readings)
  tab.reload()
  expect tab.is_disabled("Measure Dill") and tab.is_visible("0 measurements left")
  expect tab.texts(css(".shed .tape-tag")) == ["147?", "156?", "140?", "172?", "164?!", "155?"]
}

test "a hutch shows its three newest readings, however absurd, and counts the rest" {
  tab = open_season(season_with([150, 151, 414, 1, 999].map(mm => reading(10, mm, :wild))))
  expect tab.texts(css(`[aria-label="Brie, a doe"] .tags > *`)) == ["+2", "414?!", "1?!", "999?!"]
  expect tab.is_visible("Brie upset the water bowl, and you: 999 mm.")
  expect tab.texts(css(".on-tape")).filter(mm => mm != "") == ["343"]
}

test "two tabs share one week's measurements" {
  (first, second) = (open_season(), open_tab("/"))
  for name in ["Rosemary", "Brie", "Misty"] {
    first.click("Measure {name}")
    second.click("Measure {name}")
  }

  expect first.count(css(".shed .tape-tag")) == 6 and first.is_disabled("Measure Dill")
  expect first.screen() == second.screen()
}

test "a double click takes one reading, but a later press or another rabbit's takes its own" {
  tab = open_season(plainly_until(2))
  tab.double_click("Measure Scarlet")
  expect tags_on(tab, "Scarlet") == ["149"] and tab.is_visible("5 measurements left")

  wait(1s)
  for button in ["Measure Scarlet", "Measure Amber"] { tab.click(button) }
  expect tags_on(tab, "Scarlet") == ["149", "117?!"] and tags_on(tab, "Amber") == ["134"]
  expect tab.is_visible("3 measurements left")
}

test "a double tap takes one reading" {
  tab = open_season(plainly_until(2), has_touch_screen: true)
  tab.tap("Measure Scarlet")
  wait(150ms)
  tab.tap("Measure Scarlet")
  expect tab.is_visible("5 measurements left")
}

test "quick presses on two rabbits in turn each take a reading" {
  tab = open_season(plainly_until(2))
  measure_all(tab, ["Scarlet", "Amber", "Scarlet", "Amber", "Scarlet"])
  expect tags_on(tab, "Scarlet") == ["149", "146", "141?"]
  expect tags_on(tab, "Amber") == ["105?!", "127?"]
  for button in ["Fill from the book", "Breed generation 2"] { tab.click(button) }
  expect tab.is_visible("Breed with 1 measurement unused?")
}

test "a run of quick presses on one rabbit takes one reading, however long it goes on" {
  tab = open_season(plainly_until(2))
  for _ in 0..6 {
    tab.click("Measure Scarlet")
    wait(400ms)
  }

  expect tags_on(tab, "Scarlet") == ["149"]
}

type Pick = Int where 0 <= it < 3
type Stutter = Int where 0 <= it <= 450

// One wish to measure a rabbit, which comes out as a press and then another after each stutter.
data Gesture { pick: Pick, stutters_ms: List<Stutter> } where stutters_ms.size <= 2

type Gestures = List<Gesture> where it.size <= 3

const at_fair = plainly_until(4)

// The three are a parent, a kit and a buck at the stall. The player goes straight on to another
// rabbit, and takes a second over measuring the same one again.
fn expect_one_reading_each(gestures: [Gesture], press: fn(BrowserTab, Str)) {
  var model = copy at_fair
  ids = [model.herd.residents(4)[0], model.herd.kits(4)[0], model.herd.for_sale(4)[0]]
  tab = open_season(model)
  for i, gesture in gestures {
    if i > 0 and gestures[i - 1].pick == gesture.pick { wait(1s) }
    button = "Measure {model.herd.rabbits[ids[gesture.pick]].name}"
    press(tab, button)
    for ms in gesture.stutters_ms {
      wait(Duration.from_ms(ms))
      press(tab, button)
    }

    _ = model.measure(ids[gesture.pick])
    expect saved_season(tab)?.herd.readings.size == model.herd.readings.size
    expect saved_season(tab) == model
  }
}

test "each single, double or triple press saves one reading" (gestures: Gestures, is_key: Bool) {
  set_time_limit(2m)
  expect_one_reading_each(gestures, (tab, button) => {
    if is_key { tab.press_in(button, "enter") } else { tab.click(button) }
  })
}

// A finger needs Chromium, which is too slow for drawn gestures.
test "each single, double or triple tap saves one reading" {
  set_time_limit(2m)
  gestures = [
    Gesture { pick: 0, stutters_ms: [0] },
    Gesture { pick: 0, stutters_ms: [] },
    Gesture { pick: 1, stutters_ms: [450, 450] },
    Gesture { pick: 2, stutters_ms: [450] },
    Gesture { pick: 2, stutters_ms: [150, 150] },
  ]

  expect_one_reading_each(gestures, (tab, button) => tab.tap(button))
}
