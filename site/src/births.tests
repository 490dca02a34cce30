// The proofs show that an entry doesn't depend on the parents' genes. It's drawn from the same
// stream as the kit's own luck, though, so these tests look for any link between the two.
import ./game { Game, Seed }
import ./plan { Plan }

const seasons = 500

// How much better than its parents' average a rabbit turned out, and how warm its nursery was.
data Sample { marks: List<Text>, genes_mm: F64, nursery_mm: F64 }

// All that the breeder can tell about a rabbit without measuring it.
fn marks_of(rabbits: [Rabbit], id: Int) -> List<Text> {
  rabbit = rabbits[id]
  birth = rabbit.birth else return ["founder {rabbit.name}"]
  (mother, father) = (rabbits[birth.parents.doe], rabbits[birth.parents.buck])
  [
    "named {rabbit.name}",
    "a {rabbit.sex.name}",
    "{rabbit.coat.name} coat",
    "coat like mother's {rabbit.coat == mother.coat}, like father's {rabbit.coat == father.coat}",
    "born in week {birth.week}",
    "place {(id - 6) % 4} in the litter",
    "place {(id - 6) % 12} in the shed",
  ]
}

fn samples_of(seed: Seed) -> List<Sample> {
  var season = Game(seed)
  while not season.herd.is_closed() {
    var chosen = Plan()
    chosen.fill(season.herd, season.herd.ids()[..6])
    season.breed(chosen) catch _ { panic("the founders couldn't breed") }
  }

  truths = season.truths() else panic("the season isn't over")
  season.herd.ids().map(id => {
    expected_mm = match season.herd.rabbits[id].birth?.parents {
      some(pair) => F64(truths[pair.doe].inherited_mm + truths[pair.buck].inherited_mm) / 2.0
      none => 150.0
    }

    Sample {
      marks: marks_of(season.herd.rabbits, id),
      genes_mm: F64(truths[id].inherited_mm) - expected_mm,
      nursery_mm: F64(truths[id].nursery_mm),
    }
  })
}

// Whether totals that should average 0 are further off than chance explains, by four and a half
// standard errors. Each is from one season, since littermates' nurseries aren't independent.
fn is_lopsided(totals: [F64]) -> Bool {
  totals.sum().abs() > 4.5 * totals.sum(total => total * total).sqrt()
}

test "no name, coat, sex or place in the litter says anything about a rabbit's ears" {
  set_time_limit(120s)
  var genes = Map<Text, List<F64>>(), nurseries = Map<Text, List<F64>>()
  for seed in 0..seasons {
    for sample in samples_of(Seed(seed)) {
      for mark in sample.marks {
        genes.get_or_insert(mark, List.filled(seasons, 0.0))[seed] += sample.genes_mm
        nurseries.get_or_insert(mark, List.filled(seasons, 0.0))[seed] += sample.nursery_mm
      }
    }
  }

  // That's every founder, name, sex, coat, likeness, week, place in a litter and place in the shed.
  expect genes.size == 6 + 132 + 2 + 6 + 3 + 11 + 4 + 12
  expect genes.filter((_, totals) => is_lopsided(totals)).keys() == []
  expect nurseries.filter((_, totals) => is_lopsided(totals)).keys() == []
}
