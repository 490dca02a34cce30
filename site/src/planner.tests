import test_tabs { BoundingBox, BrowserTab, css, open_tab, wait }
import ./game { Game }
import ./names
import ./seasons { plainly_until }
import ./visits {
  first_readings, hutches, keep_all, measure_all, open_season, replace_save, saved_text,
}
import ./windows { widths }

with test_tabs

const six = ["Brie", "Dill", "Agnes", "Basil", "Misty", "Stilton"]

test "the six that are kept move into the hutches, paired as shown" {
  tab = open_season()
  measure_all(tab, first_readings)
  keep_all(tab, six[..5])
  expect tab.is_disabled("Breed generation 1")
  tab.click("Keep Stilton")
  expect tab.texts(css(".tenant")) == ["Brie", "Agnes", "Misty", "Dill", "Basil", "Stilton"]
  expect tab.texts(css(".outlook"))
    == ["kits near 154 mm", "kits near 148 mm, 50% kin", "kits near 154 mm"]

  tab.double_click("Breed generation 1")
  expect tab.texts(css(".hutch .name"))
    == ["Brie ♀", "Dill ♂", "Agnes ♀", "Basil ♂", "Misty ♀", "Stilton ♂"]
  expect tab.is_visible("Week 2 of 10") and tab.is_visible("6 measurements left")
  expect tab.count(css(".tenant")) == 0 and tab.count("Keep Rosemary") == 0
}

test "a fourth doe has to wait until another is let go" {
  tab = open_season()
  keep_all(tab, ["Brie", "Agnes", "Misty", "Sorrel"])
  expect tab.is_visible("You're keeping three does already. Let one go to make room for Sorrel.")
  tab.click("Let Agnes go")
  keep_all(tab, ["Sorrel", "Brie"])
  expect tab.texts(css(".tenant")) == ["Sorrel", "Misty"]
}

test "the book fills only the hutches that are empty" {
  tab = open_season()
  measure_all(tab, first_readings)
  tab.click("Keep Basil")
  tab.click("Fill from the book")
  tab.reload()
  expect tab.texts(css(".tenant")) == ["Brie", "Mabel", "Ricotta", "Basil", "Stilton", "Monty"]
}

test "partners are swapped by moving one, unless the move is called off" {
  tab = open_season()
  keep_all(tab, six)
  last_key = each("space", "escape")
  tab.focus(css(`[data-sex="buck"] li:first-child button:not(.let-go)`))
  for key in ["space", "right", last_key] { tab.press(key) }
  order: List<Text> = if last_key == "space" {
    ["Basil", "Dill", "Stilton"]
  } else {
    ["Dill", "Basil", "Stilton"]
  }

  expect tab.texts(css(".tenant"))[3..] == order
}

test "a buck can be dragged to another doe" {
  tab = open_season()
  keep_all(tab, six)
  tab.drag(css(".tenant", text: "Stilton"), "Move Dill")
  expect tab.texts(css(".tenant"))[3..] == ["Stilton", "Dill", "Basil"]
}

test "breeding with time to spare asks first" {
  tab = open_season()
  tab.click("Measure Brie")
  keep_all(tab, six)
  tab.click("Breed generation 1")
  expect tab.is_visible("Breed with 5 measurements unused?")
  tab.click("Keep measuring")
  expect tab.is_visible("Week 1 of 10")
  tab.click("Breed generation 1")
  tab.click("Breed anyway")
  expect tab.is_visible("Week 2 of 10")
}

test "a yes in one tab doesn't breed a plan that another tab has made since" {
  (first, second) = (open_season(), open_tab("/"))
  keep_all(first, six)
  first.click("Breed generation 1")
  for button in ["Breed generation 1", "Breed anyway", "Fill from the book"] {
    second.click(button)
  }

  first.click("Breed anyway")
  expect first.is_visible("Week 2 of 10") and first.count(css(".tenant")) == 6
}

// With nothing measured, the book picks the six founders each time, so the plans look the same.
test "a yes in one tab doesn't breed a later week, or another season" {
  (first, second) = (open_season(), open_tab("/"))
  first.click("Fill from the book")
  first.click("Breed generation 1")
  (ask, confirm, week) =
    each(("Breed generation 1", "Breed anyway", 2), ("New season", "Start over", 1))
  for button in [ask, confirm, "Fill from the book"] { second.click(button) }

  first.click("Breed anyway")
  expect first.is_visible("Week {week} of 10") and first.count(css(".tenant")) == 6
}

const founders = ["Agnes", "Mabel", "Winnie", "Albert", "Monty", "Walter"]

fn with_founders_kept() -> BrowserTab {
  tab = open_season(Game(77))
  keep_all(tab, founders)
  tab
}

// For each column, whether an outlook is drawn under it.
fn outlook_columns(tab: BrowserTab) -> List<Bool> {
  pairs = tab.bounding_box(css(".pairs"))
  middles = tab.bounding_boxes(css(".outlook")).map(box => box.x + box.width / 2.0 - pairs.x)
  [1.0, 3.0, 5.0].map(sixths => middles.any(x => (x - pairs.width * sixths / 6.0).abs() < 5.0))
}

test "replacing the first doe leaves the other two pairs alone" {
  tab = with_founders_kept()
  tab.click(each("Let Agnes go", "Keep Agnes"))
  for _ in 0..2 {
    expect hutches(tab) == ["-", "Mabel", "Winnie", "Albert", "Monty", "Walter"]
    expect tab.texts(css(".outlook")) == ["kits near 150 mm", "kits near 150 mm"]
    expect outlook_columns(tab) == [false, true, true] and tab.is_disabled("Breed generation 1")
    tab.reload()
  }

  for button in ["Keep Cherry", "Breed generation 1", "Breed anyway"] { tab.click(button) }
  expect tab.texts(css(".hutch .name"))
    == ["Cherry ♀", "Albert ♂", "Mabel ♀", "Monty ♂", "Winnie ♀", "Walter ♂"]
}

test "the book gives the empty hutches, from the left, to its best rabbits" {
  tab = with_founders_kept()
  tab.click("Measure Ribbon")
  expect tab.texts(css(".shed .tape-tag")) == ["124?"]
  for button in ["Let Agnes go", "Let Winnie go", "Fill from the book"] { tab.click(button) }
  expect hutches(tab) == ["Winnie", "Mabel", "Cherry", "Albert", "Monty", "Walter"]
}

test "an empty hutch moves aside for a rabbit, by a drag, the keys or two taps" {
  tab = with_founders_kept()
  tab.click("Let Agnes go")
  match each("drag", "keys", "taps") {
    "drag" => tab.drag(css(".tenant", text: "Winnie"), css(".vacancy"))
    "keys" => {
      tab.focus("Move Winnie")
      for key in ["space", "left", "left", "space"] { tab.press(key) }
    }
    else => {
      tab.tap("Move Winnie")
      tab.tap(css(".vacancy"))
    }
  }

  expect hutches(tab)[..3] == ["Winnie", "-", "Mabel"]
  expect outlook_columns(tab) == [true, false, true]
  tab.click("Keep Peach")
  expect hutches(tab) == ["Winnie", "Peach", "Mabel", "Albert", "Monty", "Walter"]
}

test "an empty hutch can't be picked up" {
  tab = open_season(Game(77))
  for button in ["Fill from the book", "Let Agnes go"] { tab.click(button) }
  tab.drag(css(".vacancy"), css(".tenant", text: "Winnie"))
  expect hutches(tab)[..3] == ["-", "Mabel", "Winnie"]
  expect tab.is_visible("Move Mabel") and not tab.is_visible("Move an empty hutch")
}

test "a lone rabbit can reach any hutch, and has a partner only directly below" {
  tab = open_season(Game(77))
  keep_all(tab, ["Agnes", "Albert"])
  tab.drag(css(".tenant", text: "Agnes"), css(`[data-sex="doe"] li:nth-child(3)`))
  expect hutches(tab) == ["-", "-", "Agnes", "Albert", "-", "-"] and tab.count(css(".outlook")) == 0
  tab.focus("Move Albert")
  for key in ["space", "right", "right", "space"] { tab.press(key) }
  tab.reload()
  expect hutches(tab) == ["-", "-", "Agnes", "-", "-", "Albert"]
  expect outlook_columns(tab) == [false, false, true]
}

// A row's hutches, as they're drawn from left to right. A rabbit that's in hand is drawn out of
// order.
fn drawn(tab: BrowserTab, sex: Str) -> List<Text> {
  row = css(`[data-sex="` + sex + `"] :is(.tenant, .vacancy)`)
  (names, boxes) = (tab.texts(row), tab.bounding_boxes(row))
  List.filled_by(3, i => i).sorted_by(i => boxes[i].x.to_int_clamped()).map(i => names[i])
}

// This presses where the button is, even if it's disabled.
fn press_breed(tab: BrowserTab) {
  (actions, button) = (tab.bounding_box(css(".actions")), tab.bounding_box("Breed generation 1"))
  tab.point_at(css(".actions"), 9.0, button.y - actions.y + 9.0)
  tab.pointer_down()
  tab.pointer_up()
}

test "pressing Breed with a doe still in hand doesn't breed her from the hutch that she's left" {
  tab = with_founders_kept()
  measure_all(tab, List.filled(6, "Ribbon"))
  tab.focus("Move Agnes")
  for key in ["space", "right"] { tab.press(key) }
  wait(1s)
  expect drawn(tab, "doe") == ["Mabel", "Agnes", "Winnie"]
  press_breed(tab)
  expect tab.is_visible("Week 1 of 10")
}

test "at every point in a move, the outlooks and any pairs that are bred are those that are drawn" {
  set_time_limit(5m)
  tab = open_season(Game(77))
  tab.click("Fill from the book")
  is_full = each(true, false)
  if not is_full { tab.click("Let Winnie go") }
  tab.focus(each("Move Mabel", "Move Monty"))
  keys: List<Text> =
    each(["space"], ["space", "right"], ["space", "right", "space"], ["space", "left", "escape"])
  for key in keys { tab.press(key) }
  wait(1s)
  (does, bucks) = (drawn(tab, "doe"), drawn(tab, "buck"))
  expect outlook_columns(tab) == does.map(doe => not doe.starts_with("Keep a"))

  press_breed(tab)
  if is_full and keys != ["space", "right"] {
    tab.click("Breed anyway")
    expect tab.texts(css(".hutch .name"))
      == [0, 1, 2].flat_map(i => ["{does[i]} ♀", "{bucks[i]} ♂"])
  } else {
    expect tab.is_visible("Week 1 of 10") and not tab.is_visible("Breed anyway")
  }
}

fn is_inside(part: BoundingBox, whole: BoundingBox) -> Bool {
  whole.x <= part.x
    and part.x + part.width <= whole.x + whole.width
    and whole.y <= part.y
    and part.y + part.height <= whole.y + whole.height
}

fn expect_six_inside_hutches(tab: BrowserTab) {
  frames = tab.bounding_boxes(css(".hutch-row li"))
  (titles, crosses) = (tab.bounding_boxes(css(".tenant")), tab.bounding_boxes(css(".let-go")))
  for i in 0..6 {
    expect is_inside(titles[i], frames[i]) and is_inside(crosses[i], frames[i])
    expect not titles[i].overlaps(crosses[i])
  }

  expect not tab.overflows_horizontally(css(".tenant"))
}

test "on the narrowest phone, Rosemary's × is in her hutch, and lets her go" {
  tab = open_season(plainly_until(7), has_touch_screen: true)
  tab.resize(320, 640)
  for button in ["Keep Rosemary", "Fill from the book"] { tab.tap(button) }
  expect hutches(tab) == ["Rosemary", "Duchess", "Olive", "Baron", "Gherkin", "Chutney"]
  expect_six_inside_hutches(tab)

  cross = tab.bounding_box("Let Rosemary go")
  tab.finger_down("Let Rosemary go", cross.width / 2.0, cross.height / 2.0)
  tab.finger_up()
  expect hutches(tab) == ["-", "Duchess", "Olive", "Baron", "Gherkin", "Chutney"]
}

test "on the narrowest phone, the label of the last week's Breed fits its button" {
  tab = open_season(plainly_until(10), has_touch_screen: true)
  tab.resize(320, 640)
  expect not tab.overflows_horizontally("Breed generation 10")
}

fn rename_tenants(tab: BrowserTab, tenants: [Text]) {
  var saved = saved_text(tab)
  for i, name in hutches(tab) { saved = saved.replace("\"{name}\"", "\"{tenants[i]}\"") }
  replace_save(tab, saved)
}

test "at any width, each name and its × fit inside their hutch, whatever the name" {
  set_time_limit(2m)
  tab = open_season(Game(77), has_touch_screen: each(true, false))
  tab.click("Fill from the book")
  longest = (names.litters + names.sellers).flat_map(theme => theme).sorted_by(name => -name.size)
  is_made_up = each(false, true)
  tenants: List<Text> = if is_made_up {
    ["W".repeat(30), "Lady Wilhelmina of Wormwood", "I", "M".repeat(9), "Mm", "Flopsy-Mopsy"]
  } else {
    longest[..6]
  }

  rename_tenants(tab, tenants)
  expect hutches(tab) == tenants
  for width in widths {
    tab.resize(width, 800)
    expect_six_inside_hutches(tab)

    // None of the game's own names has to be broken over two lines.
    expect is_made_up or tab.bounding_boxes(css(".tenant")).all(box => box.height < 25.0)
  }
}
