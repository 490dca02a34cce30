const seasons = 30

fn final_ears(season: Game) -> Int {
  truths = season.truths() else panic("the season isn't over")
  season.herd.kits(11).sum(id => truths[id].inherited_mm) / 12
}

fn usual_result(rival: Rival) -> Int {
  List.filled_by(seasons, seed => final_ears(rival.play(Seed(seed), has_fairs: false))).sum()
    / seasons
}

test "over many seasons the book beats the tape, and the tape beats chance" {
  set_time_limit(120s)
  (book_mm, tape_mm) = (usual_result(:bookworm), usual_result(:showman))
  expect book_mm >= tape_mm + 5 and tape_mm >= 165
  expect 145 <= usual_result(:dreamer) <= 155
}

test "about four likely ranges in five hold the truth" {
  set_time_limit(120s)
  var hits = 0
  for seed in 0..seasons {
    season = Rival.bookworm.play(Seed(seed), has_fairs: false)
    truths = season.truths() else panic("the season isn't over")
    for week in 1..=10 {
      standings = estimate.ranking(season.herd, week)
      hits += standings.count(standing => standing.estimate.has(truths[standing.id].inherited_mm))
    }
  }

  expect 75 <= 100 * hits / (seasons * 180) <= 85
}
