import ./samples { book_at_fair }

fn plan_of(does: List<RabbitId?>, bucks: List<RabbitId?>) -> Plan {
  Plan { does: Row { hutches: does }, bucks: Row { hutches: bucks } }
}

test "a doe is paired with the buck below her, if there is one" {
  started = plan_of([4, 0, 2], [7, none, 1])
  expect started.pairs() == [Pair { doe: 4, buck: 7 }, Pair { doe: 2, buck: 1 }]
  expect not started.has_room(:doe) and started.has_room(:buck)
  expect not started.is_full() and plan_of([4, 0, 2], [7, 1, 3]).is_full()
  expect plan_of([4, none, none], [none, 7, none]).pairs() == []
}

test "a rabbit that leaves frees its hutch, and no other" {
  var row = Row { hutches: [1, 3, 5] }
  expect not row.add(7)
  row.remove(3)
  expect row.add(7)
  expect row.hutches == [1, 7, 5]
}

test "only a rabbit that has a hutch can move to another" {
  var row = Row { hutches: [1, none, 5] }
  row.move(5, 0)
  expect row.hutches == [5, 1, none]
  row.move(1, 2)
  expect row.hutches == [5, none, 1]
  row.move(9, 1)
  expect row.hutches == [5, none, 1]
}

test "a row is saved with its empty hutches, wherever they are" {
  row = Row {
    hutches: [
      each(some(RabbitId(4)), none), each(some(RabbitId(0)), none), each(some(RabbitId(2)), none),
    ],
  }

  expect json.try_decode<Row>(json.encode(row)) == row
}

test "a saved row that loses or repeats a rabbit can't be read" {
  text = each(
    `{"ids":[4,4]}`,
    `{"ids":[0,2,4,6]}`,
    `{"ids":[0,2],"columns":[1,1]}`,
    `{"ids":[0,2],"columns":[1]}`,
    `{"ids":[0],"columns":[3]}`,
  )

  expect json.try_decode<Row>(text) is none
}

// In these, 16 and 22 are for sale, and 17 is the first one's brother.
test "a buck is bought into the leftmost empty hutch, unless there's none or the other has one" {
  herd = book_at_fair()
  var chosen = plan_of([0, none, none], [1, 3, 9])
  expect not chosen.buy(herd, 16)
  for id in [RabbitId(3), 9] { chosen.bucks.remove(id) }
  expect not chosen.buy(herd, 17) and not chosen.buy(herd, 3)
  expect chosen.buy(herd, 16) and not chosen.buy(herd, 22) and not chosen.buy(herd, 16)
  expect chosen == plan_of([0, none, none], [1, 16, none]) and chosen.bought(herd) == 16
  chosen.bucks.remove(16)
  expect chosen.bought(herd) is none and chosen.buy(herd, 22)
}

test "a plan may have one buck for sale, that week, and none of his relatives" {
  var herd = book_at_fair()
  expect plan_of([0, 2, 8], [1, 22, 9]).suits(herd)
  expect not plan_of([0, 2, 8], [16, 1, 22]).suits(herd)
  expect not plan_of([0, 2, 8], [1, 17, 9]).suits(herd)
  expect not plan_of([0, 2, 14], [1, 3, 9]).suits(herd)
  expect not plan_of([0, 2, 22], [1, 3, 9]).suits(herd)
  herd.turn_page()
  expect not plan_of([none, none, none], [22, none, none]).suits(herd)
}

test "filling passes over a buck for sale, and leaves one that's been bought" {
  herd = book_at_fair()
  var chosen = plan_of([0, 2, 8], [none, each(none, some(RabbitId(16))), none])
  was = chosen.bought(herd)
  chosen.fill(herd, [22, 16, 1, 3, 9])
  expect chosen.is_full() and chosen.bought(herd) == was and not chosen.has(22)
}
