// The herd book's arithmetic, which breeders call the animal model. A reading is the sum of a
// rabbit's genes, its litter's nursery and a wriggle. Relatives share genes, so a reading of one
// says something about all of them.
import ./book { Book, Rabbit, RabbitId, Reading }
import ./breed
import ./kinship { Kinship }

// Four fifths of a normal distribution is within this many spreads of its mean.
const likely_spreads = 1.2816

// What a rabbit probably passes on, in millimeters.
pub data Estimate { low: Int, best: Int, high: Int }
pub data Standing { key id: RabbitId, estimate: Estimate }

pub fn Estimate.has(self, mm: Int) -> Bool { @low <= mm <= @high }

// Every rabbit's estimate, by id, as the book stood at the end of this week's measuring.
pub fn as_of(herd: Book, week: Int) -> List<Estimate> {
  from_readings(herd.rabbits, herd.readings_until(week))
}

// The rabbits in the shed that week and any bucks for sale, best first. Of two that are level, the
// one that was entered first comes first.
pub fn ranking(herd: Book, week: Int) -> List<Standing> {
  claim is_permutation(result.map(standing => standing.id), herd.candidates(week))
  claim every standing in result { standing.estimate == as_of(herd, week)[standing.id] }
  claim every i in 1..result.size { result[i - 1].estimate.best >= result[i].estimate.best }

  standings(herd, week).sorted_by(standing => -standing.estimate.best)
}

fn standings(herd: Book, week: Int) -> List<Standing> {
  estimates = as_of(herd, week)
  herd.candidates(week).map(id => Standing { id, estimate: estimates[id] })
}

pub fn from_readings(rabbits: [Rabbit], readings: [Reading]) -> List<Estimate> {
  ties = Kinship(rabbits)
  factor = factor_covariances(rabbits, readings, ties)
  surprises = solve(factor, readings.map(reading => F64(reading.mm - breed.usual_ear_mm)))

  List.filled_by(rabbits.size, id => {
    bearings = solve(factor, readings.map(reading => shared_genes(ties, id, reading.rabbit)))
    mean = F64(breed.usual_ear_mm) + dot(bearings, surprises)
    likely_range(mean, shared_genes(ties, id, id) - dot(bearings, bearings))
  })
}

fn likely_range(mean: F64, variance: F64) -> Estimate {
  margin = likely_spreads * variance.sqrt()
  Estimate { low: nearest(mean - margin), best: nearest(mean), high: nearest(mean + margin) }
}

fn nearest(mm: F64) -> Int { mm.round().to_int_clamped() }

fn shared_genes(ties: Kinship, one: RabbitId, other: RabbitId) -> F64 {
  ties.between(one, other) * breed.gene_spread.powi(2)
}

fn shared_ears(rabbits: [Rabbit], ties: Kinship, one: RabbitId, other: RabbitId) -> F64 {
  birth = rabbits[one].birth
  is_same_nursery = one == other or (birth is not none and birth == rabbits[other].birth)
  shared_genes(ties, one, other) + if is_same_nursery { breed.nursery_spread.powi(2) } else { 0.0 }
}

// The Cholesky factor of the readings' covariances. Solving by it leaves only what's news in each
// reading, so that what two relatives have in common isn't counted twice.
fn factor_covariances(rabbits: [Rabbit], readings: [Reading], ties: Kinship) -> List<List<F64>> {
  var factor = List<List<F64>>()
  for i, reading in readings {
    id = reading.rabbit
    row = solve(
      factor,
      readings[..i].map(earlier => shared_ears(rabbits, ties, id, earlier.rabbit)),
    )
    variance = shared_ears(rabbits, ties, id, id) + breed.tape_spread(reading.wriggle).powi(2)
    factor.push(row + [(variance - dot(row, row)).sqrt()])
  }

  factor
}

// Finds the x for which `factor` times x is `values`, where `factor` is lower triangular.
fn solve(factor: [List<F64>], values: [F64]) -> List<F64> {
  var solved = List<F64>()
  for i, row in factor { solved.push((values[i] - dot(solved, row[..i])) / row[i]) }
  solved
}

fn dot(left: [F64], right: [F64]) -> F64 {
  var total = 0.0
  for i, value in left { total += value * right[i] }
  total
}
