import ./book { Fair }
import ./estimate
import ./fairs
import ./seasons { breed_by_book, filled_from_book }

// Keeps the first three kits of each sex.
fn first_kits(herd: Book) -> Plan {
  var chosen = Plan()
  for id in herd.kits(herd.week) { _ = chosen.row(herd.rabbits[id].sex).add(id) }
  chosen
}

fn plan_of(does: [RabbitId], bucks: [RabbitId]) -> Plan {
  var chosen = Plan()
  for id in does { _ = chosen.does.add(id) }
  for id in bucks { _ = chosen.bucks.add(id) }
  chosen
}

test "a season opens with three families, each with its own nursery" {
  game = Game(1)
  litters = game.herd.litters(1)
  expect litters.map(litter => litter.kits.size) == [4, 4, 4]
  expect game.herd.residents(1).size == 18
  warmths = litters.map(litter => Set.of(litter.kits.map(id => game.bodies[id].nursery_mm)))
  expect warmths.all(warmth => warmth.size == 1) and warmths[0] != warmths[1]
}

test "the pairs that were planned are the ones that breed, and the rest leave" {
  var game = Game(1)
  game.breed(plan_of([6, 0, 11], [16, 8, 5]))
  parents = game.herd.litters(2).map(litter => (litter.parents.doe, litter.parents.buck))
  expect parents == [(6, 16), (0, 8), (11, 5)]
  expect game.measure(7) fails Refusal.not_in_shed
  expect game.measure(0).week == 2
}

test "a plan needs three does and three bucks from the shed" {
  var game = Game(1)
  expect game.breed(plan_of([0, 2], [1, 3, 5])) fails Refusal.unfit_plan
  expect game.breed(plan_of([0, 2, 8], [1, 3, 5])) fails Refusal.unfit_plan
  expect game.breed(plan_of([0, 2, 4], [1, 3, 99])) fails Refusal.unfit_plan
}

test "there's no time for a seventh measurement" {
  var game = Game(1)
  lengths = List.filled_by(6, _ => game.measure(6).mm)
  expect game.measure(6) fails Refusal.no_time_left
  expect Set.of(lengths).size > 1
}

// These are the shortest and the longest first readings in 20,000 seasons.
test "an absurd reading goes in the book as it was taken" {
  (seed, mm) = each((Seed(6172), 23), (13_630, 271))
  var game = Game(seed)
  _ = game.measure(6)
  expect game.herd.readings == [Reading { rabbit: 6, week: 1, mm, wriggle: :wild }]
}

test "the truth comes out after ten generations, all with names of their own" {
  (has_fairs, rabbits) = each((false, 138), (true, 138 + 36))
  var game = Game(each(Seed(0), 32, Seed.max_value()), has_fairs)
  for _ in 1..=10 {
    expect game.truths() is none
    game.breed(first_kits(game.herd))
  }

  expect game.truths()?.size == rabbits
  expect Set.of(game.herd.rabbits.map(rabbit => rabbit.name)).size == rabbits
  expect game.breed(first_kits(game.herd)) fails Refusal.unfit_plan
  expect game.measure(rabbits - 1) fails Refusal.no_time_left
  expect json.try_decode<Game>(json.encode(game)) == game
}

test "measuring changes no rabbit, born or unborn" (seed: Seed, picks: List<u8>) {
  var measured = Game(seed), left_alone = Game(seed)
  for _ in 1..=2 {
    residents = measured.herd.residents(measured.herd.week)
    for pick in picks[..min(picks.size, 6)] { _ = measured.measure(residents[pick % 18]) }
    measured.breed(first_kits(measured.herd))
    left_alone.breed(first_kits(left_alone.herd))
  }

  expect measured.bodies == left_alone.bodies
  expect measured.herd.rabbits == left_alone.herd.rabbits
}

fn played_until(week: Int, take game: Game) -> Game {
  while game.herd.week < week {
    game.breed(first_kits(game.herd)) catch _ { panic("the kits couldn't breed") }
  }

  game
}

test "each fair enters two families of six, related to nobody else, as its week opens" {
  (fair, week, families) = each((Fair.village, 4, 10), (:county, 6, 40), (:national, 8, 160))
  expect fairs.draw_families(77, fair).size == families
  expect played_until(week - 1, Game(77)).herd.rabbits.all(rabbit => rabbit.fair != fair)

  herd = played_until(week, Game(77)).herd
  strangers = herd.ids().filter(id => herd.rabbits[id].fair == fair)
  expect strangers.size == 12 and herd.for_sale(week).size == 2
  for pen, family in strangers.chunks(6) {
    birth = book.Birth { week, parents: book.Pair { doe: family[0], buck: family[1] } }
    expect family.map(id => herd.rabbits[id].sex) == [:doe, :buck, :doe, :doe, :buck, :buck]
    expect family.map(id => herd.rabbits[id].birth) == [none, none] + List.filled(4, some(birth))
    expect family[4..].has(herd.for_sale(week)[pen])
  }

  taken = herd.readings.filter(reading => reading.week == week)
  expect taken.map(reading => reading.rabbit) == strangers
  expect taken.all(reading => reading.is_sellers) and herd.readings_left() == 6
}

test "a seller's reading is what the tape said of the very rabbit that's entered" {
  fair = each(Fair.village, :county)
  game = played_until(fair.week, Game(77))
  for family in game.herd.readings.filter(taken => taken.week == fair.week).chunks(6) {
    expect any place in 0..fair.families {
      every i, taken in family {
        game.bodies[taken.rabbit].measure(streams.luck(77, :sellers_reading(fair, 6 * place + i)))
          == (taken.mm, taken.wriggle)
      }
    }
  }
}

test "of a fair's twelve, only the two for sale can be measured, and only that week" {
  var game = played_until(4, Game(77))
  bucks = game.herd.for_sale(4)
  for id in 54..66 {
    if bucks.has(id) {
      expect not game.measure(id).is_sellers
    } else {
      expect game.measure(id) fails Refusal.not_in_shed
    }
  }

  expect game.herd.readings_left() == 4
  game = played_until(5, game)
  for id in 54..66 { expect game.measure(id) fails Refusal.not_in_shed }
}

// The shed's rabbits by name, in the book's order, with all that's known or hidden about them.
fn own_stock(game: Game) -> List<Text> {
  herd = game.herd
  estimate.ranking(herd, herd.week)
    .filter(standing => herd.is_resident(standing.id, herd.week))
    .map(standing => {
      (id, found) = (standing.id, standing.estimate)
      tape = herd.readings
        .filter(taken => taken.rabbit == id)
        .map(taken => "{taken.mm} {taken.wriggle.name}")
      "{herd.rabbits[id].name} {herd.rabbits[id].coat.name} {json.encode(game.bodies[id])} {tape.join(" ")} {found.low} {found.best} {found.high}"
    })
}

test "a breeder who ignores the fairs has the season that there'd be without them" {
  set_time_limit(2m)
  seed = Seed(each(0..10))
  var games = [Game(seed), Game(seed, has_fairs: false)]
  for week in 1..=10 {
    for edit game in games {
      for turn in 0..(week + seed) % 7 {
        _ = game.measure(game.herd.residents(week)[(week + 5 * turn) % 18])
      }

      breed_by_book(edit game)
    }

    expect own_stock(games[0]) == own_stock(games[1])
  }
}

test "undoing gives back the very game and plan that were bred, in every week that allows it" {
  has_fairs = each(true, false)
  var game = Game(77, has_fairs)
  expect game.undo_breeding() fails Refusal.cannot_undo
  for week in 1..=10 {
    for id in game.herd.candidates(week).reversed()[..week % 7] { _ = game.measure(id) }
    var chosen = Plan()
    for id in game.herd.for_sale(week) { _ = chosen.buy(game.herd, id) }
    chosen = filled_from_book(game.herd, chosen)
    chosen.bucks.move(chosen.bucks.hutches[0] else panic("the row is full"), week % 3)
    before = copy game
    game.breed(chosen)

    var undone = copy game
    if week == 10 or (has_fairs and week is 3 | 5 | 7) {
      expect undone.undo_breeding() fails Refusal.cannot_undo
      expect undone == game
    } else {
      expect undone.undo_breeding() == chosen
      expect undone == before
    }
  }
}

test "a breeding can't be undone once a kit or a parent has been measured" {
  var game = played_until(2, Game(77))
  _ = game.measure(game.herd.residents(2)[each(0, 17)])
  measured = copy game
  expect game.undo_breeding() fails Refusal.cannot_undo
  expect game == measured
}
