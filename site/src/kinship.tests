import ./samples { tangled_families }

test "relatives share the textbook fractions" {
  ties = Kinship(tangled_families)
  (ada, bea, amy, art, cora, cal, ann, hal) = (0, 2, 4, 5, 8, 9, 10, 11)
  expect ties.between(ada, bea) == 0.0
  expect ties.between(amy, amy) == 1.0
  expect ties.between(ada, amy) == 0.5 and ties.between(amy, ada) == 0.5
  expect ties.between(amy, art) == 0.5 and ties.between(amy, ann) == 0.5
  expect ties.between(amy, hal) == 0.25
  expect ties.between(ada, cora) == 0.25
  expect ties.between(cal, cal) == 1.25 and ties.between(cal, amy) == 0.75
  expect ties.percent(amy, hal) == 25 and ties.percent(cal, amy) == 67
}
