fn mean(values: [Int]) -> F64 { F64(values.sum()) / F64(values.size) }

fn spread_of(values: [Int]) -> F64 {
  (mean(values.map(value => value * value)) - mean(values).powi(2)).sqrt()
}

fn uniform(gene: Gene, nursery_mm: Int = 0) -> Body {
  Body { genes: List.filled(gene_count, gene), nursery_mm }
}

test "founders vary as the herd book assumes that they do" {
  var rng = random.new(1)
  bodies = List.filled_by(4000, _ => founder(founders_luck(edit rng)))
  expect mean(bodies.map(body => body.inherited_mm())).is_near(150.0, 0.6)
  expect spread_of(bodies.map(body => body.inherited_mm())).is_near(breed.gene_spread, 0.4)
  expect spread_of(bodies.map(body => body.nursery_mm)).is_near(breed.nursery_spread, 0.2)
}

test "a kit gets one copy from each parent, and nothing of their nurseries" (seed: u32) {
  var rng = random.new(seed)
  kit = kit_of(uniform(2, nursery_mm: 20), uniform(0, nursery_mm: 20), kits_luck(-3, edit rng))
  expect kit == uniform(1, nursery_mm: -3)
  expect kit.inherited_mm() == 150 and kit.ear_mm() == 147
}

test "kits average halfway between their parents" {
  var rng = random.new(2)
  kits = List.filled_by(2000, _ => kit_of(uniform(2), uniform(1), kits_luck(0, edit rng)))
  expect uniform(2).inherited_mm() == 294
  expect mean(kits.map(kit => kit.inherited_mm())).is_near(222.0, 0.6)
}

test "the tape is right on average, and strays further the more a rabbit wriggles" {
  wriggle = each(Wriggle.still, :fidgety, :wild)
  tries = List.filled_by(12_000, i => uniform(1, nursery_mm: 10).measure(random.stream(3, i)))
  lengths = tries.filter(taken => taken.1 == wriggle).map(taken => taken.0)
  spread = breed.tape_spread(wriggle)
  expect mean(lengths).is_near(160.0, spread / 18.0)
  expect spread_of(lengths).is_near(spread, spread / 20.0)

  // Nothing trims the freak readings, which are about one in 370.
  expect F64(lengths.min() else 160) < 160.0 - 3.0 * spread
  expect F64(lengths.max() else 160) > 160.0 + 3.0 * spread
}

test "the tape has no marks below the first" {
  lengths = List.filled_by(100, i => uniform(0).measure(random.new(i)).0)
  expect lengths.min() == 1 and lengths.any(mm => mm > 30)
}
