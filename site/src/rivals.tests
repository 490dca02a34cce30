import ./book { Fair }

const seasons = 30

fn final_ears(season: Game) -> Int {
  truths = season.truths() else panic("the season isn't over")
  season.herd.kits(11).sum(id => truths[id].inherited_mm) / 12
}

fn usual_result(rival: Rival, has_fairs: Bool = false) -> Int {
  List.filled_by(seasons, seed => final_ears(rival.play(Seed(seed), has_fairs))).sum() / seasons
}

test "over many seasons the book beats the tape, and the tape beats chance" {
  set_time_limit(120s)
  (book_mm, tape_mm) = (usual_result(:bookworm), usual_result(:showman))
  expect book_mm >= tape_mm + 5 and tape_mm >= 165
  expect 145 <= usual_result(:dreamer) <= 155
}

test "about four likely ranges in five hold the truth" {
  set_time_limit(120s)
  (has_fairs, ranges) = each((false, 180), (true, 186))
  var hits = 0
  for seed in 0..seasons {
    season = Rival.bookworm.play(Seed(seed), has_fairs)
    truths = season.truths() else panic("the season isn't over")
    for week in 1..=10 {
      standings = estimate.ranking(season.herd, week)
      hits += standings.count(standing => standing.estimate.has(truths[standing.id].inherited_mm))
    }
  }

  expect 75 <= 100 * hits / (seasons * ranges) <= 85
}

test "with fairs too, the book beats the tape, and the tape beats chance" {
  set_time_limit(120s)
  [book_mm, tape_mm, chance_mm] = Rival.all.map(rival => usual_result(rival, has_fairs: true))
    else panic("there are three rivals")
  expect book_mm >= tape_mm + 5 and tape_mm >= chance_mm + 5
}

fn bucks_bred(herd: Book, week: Int) -> List<RabbitId> {
  herd.litters(week + 1).map(litter => litter.parents.buck)
}

test "each neighbor is offered the same bucks, measures only kits, and sometimes buys just one" {
  set_time_limit(120s)
  rival = each(Rival.bookworm, :showman, :dreamer)
  var purchases = 0
  for seed in 0..10 {
    (herd, other) = (rival.play(Seed(seed), true).herd, Rival.dreamer.play(Seed(seed), true).herd)
    expect herd.rabbits.filter(rabbit => rabbit.fair is not none)
      == other.rabbits.filter(rabbit => rabbit.fair is not none)
    expect herd.readings.filter(taken => taken.is_sellers)
      == other.readings.filter(taken => taken.is_sellers)
    expect herd.own_readings().size == 60
    expect herd.own_readings().all(taken => herd.kits(taken.week).has(taken.rabbit))
    for fair in Fair.all {
      bought = bucks_bred(herd, fair.week).count(id => herd.is_for_sale(id, fair.week))
      expect bought <= 1
      purchases += bought
    }
  }

  expect purchases > 0
}

test "Mrs. Ledger and the Major keep the three bucks that they rate highest, with one stranger at most" {
  set_time_limit(120s)
  rival = each(Rival.bookworm, :showman)
  for seed in 0..seasons {
    herd = rival.play(Seed(seed), true).herd
    for week in [4, 6, 8] {
      (readings, shed) = (herd.readings_until(week), herd.residents(week))
      usual = tape.mean(shed.filter_map(id => tape.average(readings, id)))
        else panic("nobody was measured")
      marks = if rival == :bookworm {
        estimate.as_of(herd, week).map(found => found.best)
      } else {
        herd.ids().map(id => tape.average(readings, id) else usual)
      }

      stranger = herd.for_sale(week).map(id => marks[id]).max() else panic("nobody was for sale")
      own = shed.filter(id => herd.rabbits[id].sex == :buck).map(id => marks[id])
      expect bucks_bred(herd, week).map(id => marks[id])
        == (own + [stranger]).sorted().reversed()[..3]
    }
  }
}
