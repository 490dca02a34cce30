fn plan_of(does: List<RabbitId?>, bucks: List<RabbitId?>) -> Plan {
  Plan { does: Row { hutches: does }, bucks: Row { hutches: bucks } }
}

test "a doe is paired with the buck below her, if there is one" {
  started = plan_of([4, 0, 2], [7, none, 1])
  expect started.pairs() == [Pair { doe: 4, buck: 7 }, Pair { doe: 2, buck: 1 }]
  expect not started.has_room(:doe) and started.has_room(:buck)
  expect not started.is_full() and plan_of([4, 0, 2], [7, 1, 3]).is_full()
  expect plan_of([4, none, none], [none, 7, none]).pairs() == []
}

test "a rabbit that leaves frees its hutch, and no other" {
  var row = Row { hutches: [1, 3, 5] }
  expect not row.add(7)
  row.remove(3)
  expect row.add(7)
  expect row.hutches == [1, 7, 5]
}

test "only a rabbit that has a hutch can move to another" {
  var row = Row { hutches: [1, none, 5] }
  row.move(5, 0)
  expect row.hutches == [5, 1, none]
  row.move(1, 2)
  expect row.hutches == [5, none, 1]
  row.move(9, 1)
  expect row.hutches == [5, none, 1]
}

test "a row is saved with its empty hutches, wherever they are" {
  row = Row {
    hutches: [
      each(some(RabbitId(4)), none), each(some(RabbitId(0)), none), each(some(RabbitId(2)), none),
    ],
  }

  expect json.try_decode<Row>(json.encode(row)) == row
}

test "a saved row that loses or repeats a rabbit can't be read" {
  text = each(
    `{"ids":[4,4]}`,
    `{"ids":[0,2,4,6]}`,
    `{"ids":[0,2],"columns":[1,1]}`,
    `{"ids":[0,2],"columns":[1]}`,
    `{"ids":[0],"columns":[3]}`,
  )

  expect json.try_decode<Row>(text) is none
}
