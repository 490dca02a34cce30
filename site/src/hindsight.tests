import ./samples { book_at_fair, book_of, kit, reading, two_families }

// Amy measures a wild 220 and is kept, with Bob. Bess, whom the book preferred, is let go.
fn short_season() -> Hindsight {
  var herd = book_of(two_families, [reading(4, 220, :wild), reading(6, 180), reading(7, 175)])
  herd.turn_page()
  herd.enter(kit("Cora", :doe, 4, 7, week: 2))
  herd.record(Reading { ..reading(4, 60), week: 2 })
  inherited = [140, 142, 160, 162, 146, 138, 172, 166, 156]
  Hindsight { herd, truths: inherited.map(mm => Truth { inherited_mm: mm, nursery_mm: 5 }) }
}

test "there's no hindsight before the season ends" { expect of(Game(1)) is none }

test "a choice is shown with what was known that week, and nothing later" {
  choices = short_season().choices(1)
  expect choices.filter_map(choice => choice.partner.map(partner => (choice.id, partner)))
    == [(7, 4), (4, 7)]
  amy = choices.first_where(choice => choice.id == 4) else panic("Amy is missing")
  expect amy.readings.map(taken => taken.mm) == [220]
  expect amy.believed.best == 159 and amy.truth.inherited_mm == 146
}

test "a dispute goes to whoever named the better rabbit" {
  var looking_back = short_season()
  found = looking_back.disputes()[0]
  (amy_mm, winner) = each((146, Winner.book), (172, :neither), (174, :tape))
  looking_back.truths[4].inherited_mm = amy_mm
  expect looking_back.winner(found) == winner
}

test "the worst reading is the furthest from the real ears, long or short" {
  expect short_season().ear_mm(4) == 151
  expect short_season().worst_reading()?.mm == 60
}

test "the biggest regret compares rabbits of one sex, and a perfect choice has none" {
  var looking_back = short_season()
  expect looking_back.biggest_regret().map(regret => (regret.lost.id, regret.kept.id))
    == some((6, 4))
  looking_back.truths[4].inherited_mm = 172
  expect looking_back.biggest_regret() is none
}

// Ava is bred with the flashy buck, though the steady one and her own brother are both better.
fn after_a_fair() -> Hindsight {
  var herd = book_at_fair()
  herd.record(Reading { ..reading(22, 190), week: 4 })
  herd.turn_page()
  herd.enter(kit("Cora", :doe, 8, 16, week: 5))
  var truths = List.filled(25, Truth { inherited_mm: 150, nursery_mm: 0 })
  for (id, mm) in [(9, 160), (16, 140), (22, 180)] { truths[id].inherited_mm = mm }
  Hindsight { herd, truths }
}

test "the worst reading is one of mine, even if it's of a buck for sale" {
  expect after_a_fair().worst_reading()?.mm == 190
}

test "the one that got away was mine, even if it gave way to a buck that I bought" {
  expect after_a_fair().biggest_regret().map(regret => (regret.lost.id, regret.kept.id))
    == some((9, 16))
}
