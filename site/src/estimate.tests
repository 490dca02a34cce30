import ./book { Coat, Wriggle }
import ./samples { book_at_fair, book_of, reading, tangled_families, two_families }

test "with no readings, every rabbit gets the breed's own range" {
  expect from_readings(two_families, [])
    == List.filled(8, Estimate { low: 135, best: 150, high: 165 })
}

// A still reading's variance is 144 + 36 + 64 = 244, so 144/244 of its 61 mm is put down to genes.
test "one reading counts half as much for close kin, and not at all for strangers" {
  estimates = from_readings(two_families, [reading(4, 211)])
  expect estimates.map(found => found.best) == [168, 168, 150, 150, 186, 168, 150, 150]
  expect estimates[4] == Estimate { low: 176, best: 186, high: 196 }
}

test "a good family outranks one spectacular youngster from a poor one" {
  poor = [reading(4, 230, :wild), reading(5, 140), reading(0, 142)]
  good = [reading(6, 165), reading(7, 168), reading(3, 166)]
  order = ranking(book_of(two_families, poor[..] + good), 1).map(standing => standing.id)
  expect order[..4].sorted() == [2, 3, 6, 7]
}

test "a later reading doesn't change what the book said at the time" {
  var herd = book_of(two_families, [reading(4, 211)])
  said = ranking(herd, 1)
  herd.turn_page()
  herd.record(Reading { ..reading(4, 100), week: 2 })
  expect ranking(herd, 1) == said
  expect said.map(standing => standing.id) == [4, 0, 1, 5, 2, 3, 6, 7]
  expect as_of(herd, 2)[4].best < 160
}

test "a buck for sale is ranked with the shed, by his family's record and any reading of mine" {
  var herd = book_at_fair()
  steady = Standing { id: 22, estimate: Estimate { low: 160, best: 169, high: 178 } }
  flashy = Standing { id: 16, estimate: Estimate { low: 141, best: 153, high: 165 } }
  expect ranking(herd, 4).size == 10 and ranking(herd, 4)[..2] == [steady, flashy]

  herd.record(Reading { ..reading(16, 158), week: 4 })
  expect ranking(herd, 4)[..2]
    == [steady, Standing { id: 16, estimate: Estimate { low: 146, best: 155, high: 164 } }]
}

// The slow model uses neither kinship nor a factor. Its unknowns are independent: what's new in
// each of the twelve rabbits' genes, and then each nursery. It learns from one reading at a time.
const nursery_of = [12, 13, 14, 15, 16, 16, 17, 17, 18, 19, 20, 21]
const unknowns = 22

fn gene_weights(id: RabbitId) -> List<F64> {
  var weights = List.filled(unknowns, 0.0)
  if tangled_families[id].birth is some(birth) {
    for parent in [birth.parents.doe, birth.parents.buck] {
      for i, weight in gene_weights(parent) { weights[i] += weight / 2.0 }
    }
  }

  weights[id] = 1.0
  weights
}

fn weighted(weights: [F64], values: [F64]) -> F64 {
  List.filled_by(unknowns, i => weights[i] * values[i]).sum()
}

fn slow_model(readings: [Reading], id: RabbitId) -> (F64, F64) {
  var means = List.filled(unknowns, 0.0)
  var doubts = List.filled(unknowns, List.filled(unknowns, 0.0))
  for i in 0..unknowns {
    doubts[i][i] = if i < 4 { 144.0 } else if i < 12 { 72.0 } else { 36.0 }
  }

  for taken in readings {
    var weights = gene_weights(taken.rabbit)
    weights[nursery_of[taken.rabbit]] = 1.0
    links = doubts.map(row => weighted(weights, row))
    total = weighted(weights, links) + [64.0, 256.0, 900.0][Int(taken.wriggle)]
    miss = F64(taken.mm) - 150.0 - weighted(weights, means)
    for i in 0..unknowns {
      means[i] += links[i] * miss / total
      for j in 0..unknowns { doubts[i][j] -= links[i] * links[j] / total }
    }
  }

  own = gene_weights(id)
  (150.0 + weighted(own, means), weighted(own, doubts.map(row => weighted(own, row))).sqrt())
}

type SampleId = Int where 0 <= it < 12

test "the estimates are the slow model's, rounded" (
  taken: List<(SampleId, u8, Wriggle)>,
  id: SampleId,
) {
  readings = taken.map(((rabbit, mm, wriggle)) => reading(rabbit, mm, wriggle))
  found = from_readings(tangled_families, readings)[id]
  (mean, spread) = slow_model(readings, id)
  expect F64(found.best).is_near(mean, 0.501)
  expect F64(found.low).is_near(mean - 1.2816 * spread, 0.501)
  expect F64(found.high).is_near(mean + 1.2816 * spread, 0.501)
}

test "a rabbit's name and coat make no difference to the ranking" (
  looks: List<(SampleId, Text, Coat)>,
  taken: List<(SampleId, u8, Wriggle)>,
) {
  var disguised = copy tangled_families
  for (id, name, coat) in looks { disguised[id] = Rabbit { ..disguised[id], name, coat } }
  readings =
    taken[..min(taken.size, 6)].map(((rabbit, mm, wriggle)) => reading(rabbit, mm, wriggle))
  expect ranking(book_of(disguised, readings), 1) == ranking(book_of(tangled_families, readings), 1)
}

// The generated readings above stop at 255 mm, and there are seldom many.
test "the book hears every reading of a full season, however absurd" {
  readings = List.filled_by(
    60,
    i => reading(RabbitId(i * 5 % 12), 1 + 7 * (i * 23 % 60), Wriggle.all[i % 3]),
  )
  var herd = book_of(tangled_families)
  for i, taken in readings {
    if i > 0 and i % 6 == 0 { herd.turn_page() }
    herd.record(Reading { ..taken, week: herd.week })
  }

  for id, found in as_of(herd, 10) {
    expect F64(found.best).is_near(slow_model(readings, id).0, 0.501)
  }
}
