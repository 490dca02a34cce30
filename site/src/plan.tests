fn plan_of(does: List<RabbitId>, bucks: List<RabbitId>) -> Plan {
  Plan { does: Row { ids: does }, bucks: Row { ids: bucks } }
}

test "does and bucks are paired in order, as far as both go" {
  started = plan_of([4, 0, 2], [7, 1])
  expect started.pairs() == [Pair { doe: 4, buck: 7 }, Pair { doe: 0, buck: 1 }]
  expect started.vacancies(:doe) == 0 and started.vacancies(:buck) == 1
  expect not started.is_full() and plan_of([4, 0, 2], [7, 1, 3]).is_full()
}

test "a rabbit that leaves frees its hutch, and no other" {
  var row = Row { ids: [1, 3, 5] }
  expect not row.add(7)
  row.remove(3)
  expect row.add(7)
  expect row.ids == [1, 5, 7]
}

test "only a rabbit that has a hutch can move to another" {
  var row = Row { ids: [1, 3, 5] }
  row.move(5, 1)
  expect row.ids == [5, 1, 3]
  row.move(1, none)
  expect row.ids == [5, 3, 1]
  row.move(9, 3)
  expect row.ids == [5, 3, 1]
}
