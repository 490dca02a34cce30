import ./samples { book_at_fair, book_of, kit, reading, two_families }

test "littermates are listed together, with their parents" {
  expect book_of(two_families).litters(1) == [
    Litter { parents: Pair { doe: 0, buck: 1 }, kits: [4, 5] },
    Litter { parents: Pair { doe: 2, buck: 3 }, kits: [6, 7] },
  ]
}

test "only a week's kits and their parents live in the shed" {
  var herd = book_of(two_families)
  herd.turn_page()
  herd.enter(kit("Cora", :doe, 4, 3, week: 2))
  expect herd.residents(1) == [0, 1, 2, 3, 4, 5, 6, 7]
  expect herd.residents(2) == [3, 4, 8]
  expect not herd.is_resident(9, 2)
}

test "unused measurements don't carry over, and there are none after week ten" {
  var herd = book_of(two_families, [reading(4, 150), reading(4, 170)])
  expect herd.readings_left() == 4
  herd.turn_page()
  expect herd.readings_left() == 6
  for _ in 2..=10 { herd.turn_page() }
  expect herd.is_closed() and herd.readings_left() == 0
}

test "a saved book reads back, unless a reading is of a rabbit that isn't in it" {
  herd = book_of(two_families, [reading(4, 231, :wild)])
  saved = json.encode(herd)
  expect json.try_decode<Book>(saved) == herd
  expect json.try_decode<Book>(saved.replace(`"rabbit":4`, `"rabbit":8`)) is none
}

test "a rabbit leaves in the week that it isn't kept" {
  var herd = book_of(two_families)
  herd.turn_page()
  herd.enter(kit("Cora", :doe, 4, 3, week: 2))
  herd.enter(kit("Cal", :buck, 4, 3, week: 2))
  herd.turn_page()
  herd.enter(kit("Dora", :doe, 4, 9, week: 3))
  expect [RabbitId(0), 3, 8, 4, 9].map(id => herd.week_left(id))
    == [some(1), some(2), some(2), none, none]
}

test "a seller's family is in the book but not the shed, and its buck is for sale for one week" {
  var herd = book_at_fair()
  expect herd.kits(4) == [8, 9, 10, 11] and herd.residents(4) == [0, 1, 2, 3, 8, 9, 10, 11]
  expect herd.for_sale(4) == [16, 22] and herd.candidates(4) == herd.residents(4) + [16, 22]
  expect herd.for_sale(3) == []

  herd.turn_page()
  herd.enter(kit("Cora", :doe, 8, 22, week: 5))
  expect herd.for_sale(5) == [] and herd.candidates(5) == [8, 22, 24]
}

test "of a fair's twelve, only a buck that was bought ever leaves the shed" {
  var herd = book_at_fair()
  herd.turn_page()
  herd.enter(kit("Cora", :doe, 8, 22, week: 5))
  herd.enter(kit("Cal", :buck, 8, 22, week: 5))
  herd.turn_page()
  herd.enter(kit("Dora", :doe, 24, 25, week: 6))
  expect herd.ids()[12..24].filter(id => herd.week_left(id) is not none) == [22]
  expect herd.week_left(22) == 5
}

test "a seller's readings use none of the week's six, and are saved as the seller's" {
  var herd = book_at_fair()
  expect herd.readings.size == 12 and herd.readings_left() == 6
  for _ in 0..6 { herd.record(Reading { ..reading(16, 158), week: 4 }) }
  expect herd.readings_left() == 0 and herd.own_readings().size == 6

  saved = json.encode(herd)
  expect json.try_decode<Book>(saved) == herd
  expect json.try_decode<Book>(saved.replace(`"is_sellers":true`, `"is_sellers":false`)) is none
}
