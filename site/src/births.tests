// The proofs show that an entry doesn't depend on the parents' genes. It's drawn from the same
// stream as the kit's own luck, though, so these tests look for any link between the two.
import ./book { Fair }
import ./estimate { Estimate }
import ./game { Game, Seed }
import ./plan { Plan }

const seasons = 500

// How much better than its parents' average a rabbit turned out, and how warm its nursery was.
data Sample { marks: List<Text>, genes_mm: F64, nursery_mm: F64 }

// All that the breeder can tell about a rabbit without measuring it.
fn marks_of(rabbits: [Rabbit], id: Int) -> List<Text> {
  rabbit = rabbits[id]
  birth = rabbit.birth else return ["founder {rabbit.name}"]
  (mother, father) = (rabbits[birth.parents.doe], rabbits[birth.parents.buck])
  [
    "named {rabbit.name}",
    "a {rabbit.sex.name}",
    "{rabbit.coat.name} coat",
    "coat like mother's {rabbit.coat == mother.coat}, like father's {rabbit.coat == father.coat}",
    "born in week {birth.week}",
    "place {(id - 6) % 4} in the litter",
    "place {(id - 6) % 12} in the shed",
  ]
}

fn keeping_founders(take season: Game) -> Game {
  while not season.herd.is_closed() {
    var chosen = Plan()
    chosen.fill(season.herd, season.herd.ids()[..6])
    season.breed(chosen) catch _ { panic("the founders couldn't breed") }
  }

  season
}

fn samples_of(seed: Seed) -> List<Sample> {
  season = keeping_founders(Game(seed, has_fairs: false))
  truths = season.truths() else panic("the season isn't over")
  season.herd.ids().map(id => {
    expected_mm = match season.herd.rabbits[id].birth?.parents {
      some(pair) => F64(truths[pair.doe].inherited_mm + truths[pair.buck].inherited_mm) / 2.0
      none => 150.0
    }

    Sample {
      marks: marks_of(season.herd.rabbits, id),
      genes_mm: F64(truths[id].inherited_mm) - expected_mm,
      nursery_mm: F64(truths[id].nursery_mm),
    }
  })
}

// Whether totals that should average 0 are further off than chance explains, by four and a half
// standard errors. Each is from one season, since littermates' nurseries aren't independent.
fn is_lopsided(totals: [F64]) -> Bool {
  totals.sum().abs() > 4.5 * totals.sum(total => total * total).sqrt()
}

test "no name, coat, sex or place in the litter says anything about a rabbit's ears" {
  set_time_limit(120s)
  var genes = Map<Text, List<F64>>(), nurseries = Map<Text, List<F64>>()
  for seed in 0..seasons {
    for sample in samples_of(Seed(seed)) {
      for mark in sample.marks {
        genes.get_or_insert(mark, List.filled(seasons, 0.0))[seed] += sample.genes_mm
        nurseries.get_or_insert(mark, List.filled(seasons, 0.0))[seed] += sample.nursery_mm
      }
    }
  }

  // That's every founder, name, sex, coat, likeness, week, place in a litter and place in the shed.
  expect genes.size == 6 + 132 + 2 + 6 + 3 + 11 + 4 + 12
  expect genes.filter((_, totals) => is_lopsided(totals)).keys() == []
  expect nurseries.filter((_, totals) => is_lopsided(totals)).keys() == []
}

// A buck for sale as he arrives. The one with the longest reading is in pen 0.
data Offer { fair: Fair, pen: Int, marks: List<Text>, tape_mm: Int, found: Estimate, true_mm: Int }

fn offers_of(seed: Seed) -> List<Offer> {
  season = keeping_founders(Game(seed))
  (herd, truths) = (season.herd, season.truths() else panic("the season isn't over"))
  estimates = estimate.as_of(herd, 10)
  Fair.all.flat_map(fair => List.filled_by(2, pen => {
    id = herd.for_sale(fair.week)[pen]
    Offer {
      fair,
      pen,
      marks: [herd.rabbits[id].name, herd.rabbits[id].coat.name],
      tape_mm: herd.readings.filter(taken => taken.rabbit == id)[0].mm,
      found: estimates[id],
      true_mm: truths[id].inherited_mm,
    }
  }))
}

fn average(offers: [Offer], mm: fn(Offer) -> Int) -> F64 { F64(offers.sum(mm)) / F64(offers.size) }

test "over 300 seasons, the book is honest about the bucks for sale, and the tape isn't" {
  set_time_limit(5m)
  offers = List.filled_by(300, seed => offers_of(Seed(seed))).flat_map(season => season)
  expect 77 <= 100 * offers.count(offer => offer.found.has(offer.true_mm)) / offers.size <= 83

  for (pen, tape_mm, true_mm) in [(0, 230.0, 162.0), (1, 194.0, 173.0)] {
    national = offers.filter(offer => offer.fair == :national and offer.pen == pen)
    expect average(national, offer => offer.tape_mm).is_near(tape_mm, 3.0)
    expect average(national, offer => offer.true_mm).is_near(true_mm, 2.0)
  }

  // No name or coat says anything that the book doesn't.
  var surprises = Map<Text, List<F64>>()
  for offer in offers {
    for mark in offer.marks {
      surprises.get_or_insert(mark, []).push(F64(offer.true_mm - offer.found.best))
    }
  }

  expect surprises.size == 12 + 6
  expect surprises.filter((_, totals) => is_lopsided(totals)).keys() == []
}
