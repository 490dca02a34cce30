import ./samples { book_of, kit, reading, two_families }

test "littermates are listed together, with their parents" {
  expect book_of(two_families).litters(1) == [
    Litter { parents: Pair { doe: 0, buck: 1 }, kits: [4, 5] },
    Litter { parents: Pair { doe: 2, buck: 3 }, kits: [6, 7] },
  ]
}

test "only a week's kits and their parents live in the shed" {
  var herd = book_of(two_families)
  herd.turn_page()
  herd.enter(kit("Cora", :doe, 4, 3, week: 2))
  expect herd.residents(1) == [0, 1, 2, 3, 4, 5, 6, 7]
  expect herd.residents(2) == [3, 4, 8]
  expect not herd.is_resident(9, 2)
}

test "unused measurements don't carry over, and there are none after week ten" {
  var herd = book_of(two_families, [reading(4, 150), reading(4, 170)])
  expect herd.readings_left() == 4
  herd.turn_page()
  expect herd.readings_left() == 6
  for _ in 2..=10 { herd.turn_page() }
  expect herd.is_closed() and herd.readings_left() == 0
}

test "a saved book reads back, unless a reading is of a rabbit that isn't in it" {
  herd = book_of(two_families, [reading(4, 231, :wild)])
  saved = json.encode(herd)
  expect json.try_decode<Book>(saved) == herd
  expect json.try_decode<Book>(saved.replace(`"rabbit":4`, `"rabbit":8`)) is none
}

test "a rabbit leaves in the week that it isn't kept" {
  var herd = book_of(two_families)
  herd.turn_page()
  herd.enter(kit("Cora", :doe, 4, 3, week: 2))
  herd.enter(kit("Cal", :buck, 4, 3, week: 2))
  herd.turn_page()
  herd.enter(kit("Dora", :doe, 4, 9, week: 3))
  expect [RabbitId(0), 3, 8, 4, 9].map(id => herd.week_left(id))
    == [some(1), some(2), some(2), none, none]
}
