// Keeps the first three kits of each sex.
fn first_kits(herd: Book) -> Plan {
  var chosen = Plan()
  for id in herd.kits(herd.week) { _ = chosen.row(herd.rabbits[id].sex).add(id) }
  chosen
}

fn plan_of(does: [RabbitId], bucks: [RabbitId]) -> Plan {
  var chosen = Plan()
  for id in does { _ = chosen.does.add(id) }
  for id in bucks { _ = chosen.bucks.add(id) }
  chosen
}

test "a season opens with three families, each with its own nursery" {
  game = Game(1)
  litters = game.herd.litters(1)
  expect litters.map(litter => litter.kits.size) == [4, 4, 4]
  expect game.herd.residents(1).size == 18
  warmths = litters.map(litter => Set.of(litter.kits.map(id => game.bodies[id].nursery_mm)))
  expect warmths.all(warmth => warmth.size == 1) and warmths[0] != warmths[1]
}

test "the pairs that were planned are the ones that breed, and the rest leave" {
  var game = Game(1)
  game.breed(plan_of([6, 0, 11], [16, 8, 5]))
  parents = game.herd.litters(2).map(litter => (litter.parents.doe, litter.parents.buck))
  expect parents == [(6, 16), (0, 8), (11, 5)]
  expect game.measure(7) fails Refusal.not_in_shed
  expect game.measure(0).week == 2
}

test "a plan needs three does and three bucks from the shed" {
  var game = Game(1)
  expect game.breed(plan_of([0, 2], [1, 3, 5])) fails Refusal.unfit_plan
  expect game.breed(plan_of([0, 2, 8], [1, 3, 5])) fails Refusal.unfit_plan
  expect game.breed(plan_of([0, 2, 4], [1, 3, 99])) fails Refusal.unfit_plan
}

test "there's no time for a seventh measurement" {
  var game = Game(1)
  lengths = List.filled_by(6, _ => game.measure(6).mm)
  expect game.measure(6) fails Refusal.no_time_left
  expect Set.of(lengths).size > 1
}

// These are the shortest and the longest first readings in 20,000 seasons.
test "an absurd reading goes in the book as it was taken" {
  (seed, mm) = each((Seed(6172), 23), (13_630, 271))
  var game = Game(seed)
  _ = game.measure(6)
  expect game.herd.readings == [Reading { rabbit: 6, week: 1, mm, wriggle: :wild }]
}

test "the truth comes out after ten generations, all with names of their own" {
  var game = Game(each(Seed(0), 32, Seed.max_value()))
  for _ in 1..=10 {
    expect game.truths() is none
    game.breed(first_kits(game.herd))
  }

  expect game.truths()?.size == 138
  expect Set.of(game.herd.rabbits.map(rabbit => rabbit.name)).size == 138
  expect game.breed(first_kits(game.herd)) fails Refusal.unfit_plan
  expect game.measure(137) fails Refusal.no_time_left
  expect json.try_decode<Game>(json.encode(game)) == game
}

test "measuring changes no rabbit, born or unborn" (seed: Seed, picks: List<u8>) {
  var measured = Game(seed), left_alone = Game(seed)
  for _ in 1..=2 {
    residents = measured.herd.residents(measured.herd.week)
    for pick in picks[..min(picks.size, 6)] { _ = measured.measure(residents[pick % 18]) }
    measured.breed(first_kits(measured.herd))
    left_alone.breed(first_kits(left_alone.herd))
  }

  expect measured.bodies == left_alone.bodies
  expect measured.herd.rabbits == left_alone.herd.rabbits
}
