import test_tabs { css, open_tab }
import ./visits { first_readings, keep_all, measure_all, open_season }

with test_tabs

const six = ["Brie", "Dill", "Agnes", "Basil", "Misty", "Stilton"]

test "the six that are kept move into the hutches, paired as shown" {
  tab = open_season()
  measure_all(tab, first_readings)
  keep_all(tab, six[..5])
  expect tab.is_disabled("Breed generation 1")
  tab.click("Keep Stilton")
  expect tab.texts(css(".tenant")) == ["Brie", "Agnes", "Misty", "Dill", "Basil", "Stilton"]
  expect tab.texts(css(".outlook"))
    == ["kits near 154 mm", "kits near 148 mm, 50% kin", "kits near 154 mm"]

  tab.double_click("Breed generation 1")
  expect tab.texts(css(".hutch .name"))
    == ["Brie ♀", "Dill ♂", "Agnes ♀", "Basil ♂", "Misty ♀", "Stilton ♂"]
  expect tab.is_visible("Week 2 of 10") and tab.is_visible("6 measurements left")
  expect tab.count(css(".tenant")) == 0 and tab.count("Keep Rosemary") == 0
}

test "a fourth doe has to wait until another is let go" {
  tab = open_season()
  keep_all(tab, ["Brie", "Agnes", "Misty", "Sorrel"])
  expect tab.is_visible("You're keeping three does already. Let one go to make room for Sorrel.")
  tab.click("Let Agnes go")
  keep_all(tab, ["Sorrel", "Brie"])
  expect tab.texts(css(".tenant")) == ["Misty", "Sorrel"]
}

test "the book fills only the hutches that are empty" {
  tab = open_season()
  measure_all(tab, first_readings)
  tab.click("Keep Basil")
  tab.click("Fill from the book")
  tab.reload()
  expect tab.texts(css(".tenant")) == ["Brie", "Mabel", "Ricotta", "Basil", "Stilton", "Monty"]
}

test "partners are swapped by moving one, unless the move is called off" {
  tab = open_season()
  keep_all(tab, six)
  last_key = each("space", "escape")
  tab.focus(css(`[data-sex="buck"] li:first-child button:not(.let-go)`))
  for key in ["space", "right", last_key] { tab.press(key) }
  order: List<Text> = if last_key == "space" {
    ["Basil", "Dill", "Stilton"]
  } else {
    ["Dill", "Basil", "Stilton"]
  }

  expect tab.texts(css(".tenant"))[3..] == order
}

test "a buck can be dragged to another doe" {
  tab = open_season()
  keep_all(tab, six)
  tab.drag(css(".tenant", text: "Stilton"), "Move Dill")
  expect tab.texts(css(".tenant"))[3..] == ["Stilton", "Dill", "Basil"]
}

test "breeding with time to spare asks first" {
  tab = open_season()
  tab.click("Measure Brie")
  keep_all(tab, six)
  tab.click("Breed generation 1")
  expect tab.is_visible("Breed with 5 measurements unused?")
  tab.click("Keep measuring")
  expect tab.is_visible("Week 1 of 10")
  tab.click("Breed generation 1")
  tab.click("Breed anyway")
  expect tab.is_visible("Week 2 of 10")
}

test "a yes in one tab doesn't breed a plan that another tab has made since" {
  (first, second) = (open_season(), open_tab("/"))
  keep_all(first, six)
  first.click("Breed generation 1")
  for button in ["Breed generation 1", "Breed anyway", "Fill from the book"] {
    second.click(button)
  }

  first.click("Breed anyway")
  expect first.is_visible("Week 2 of 10") and first.count(css(".tenant")) == 6
}

// With nothing measured, the book picks the six founders each time, so the plans look the same.
test "a yes in one tab doesn't breed a later week, or another season" {
  (first, second) = (open_season(), open_tab("/"))
  first.click("Fill from the book")
  first.click("Breed generation 1")
  (ask, confirm, week) =
    each(("Breed generation 1", "Breed anyway", 2), ("New season", "Start over", 1))
  for button in [ask, confirm, "Fill from the book"] { second.click(button) }

  first.click("Breed anyway")
  expect first.is_visible("Week {week} of 10") and first.count(css(".tenant")) == 6
}
