import ./book { Wriggle }
import ./samples { FamilyReadings, flashy_family, founder, kit, reading, steady_family }

fn family_from(mother: RabbitId, lengths: FamilyReadings) -> Family {
  kits = List.filled_by(4, i => kit("Kit", if i < 2 { :doe } else { :buck }, mother, mother + 1))
  Family {
    rabbits: [founder("Mother", :doe), founder("Father", :buck)] + kits,
    readings: List.filled_by(6, i => reading(mother + i, lengths[i].0, lengths[i].1)),
  }
}

// Each buck's family, and his place in it.
fn offered(fair: [FamilyReadings]) -> List<(Int, Int)> {
  bucks_for_sale(fair.map(lengths => family_from(0, lengths)))
    .map(buck => (Int(buck.family), Int(buck.id)))
}

fn sitting_still(lengths: [Int]) -> FamilyReadings { lengths.map(mm => (mm, Wriggle.still)) }

test "a spectacular buck from a poor family is offered beside a good one from a good family" {
  expect bucks_for_sale([steady_family, flashy_family].map(lengths => family_from(0, lengths))) == [
    Contender { family: 1, id: 4, tape_mm: 214, book_mm: 153 },
    Contender { family: 0, id: 4, tape_mm: 176, book_mm: 169 },
  ]
}

test "no doe or father is offered, and nor is the first buck's brother" {
  best = sitting_still([300, 300, 300, 300, 190, 200])
  expect offered([sitting_still([400, 400, 400, 400, 100, 110]), best]) == [(1, 5), (0, 5)]
  expect offered([best, sitting_still([120, 120, 120, 120, 130, 120])]) == [(0, 5), (1, 4)]
}

test "ties go to the first drawn" {
  level = sitting_still(List.filled(6, 160))
  expect offered([level, level, level]) == [(0, 4), (1, 4)]
  expect offered([level, level, flashy_family, flashy_family]) == [(2, 4), (0, 4)]
}

type Step = Int where 0 <= it < 8

// The lengths are coarse, so that there are ties.
test "the two are those that one book of the whole fair would give" (
  changes: List<(u8, Step, Wriggle)>,
) {
  var fair = List.filled(4, sitting_still(List.filled(6, 150)))
  for (at, step, wriggle) in changes { fair[at / 6 % 4][at % 6] = (120 + 15 * step, wriggle) }
  families = List.filled_by(4, i => family_from(6 * i, fair[i]))
  readings = families.flat_map(family => family.readings)
  estimates = estimate.from_readings(families.flat_map(family => family.rabbits), readings)

  bucks = [4, 5, 10, 11, 16, 17, 22, 23]
  star = bucks.sorted_by(id => (-readings[id].mm, id))[0]
  pick = bucks.sorted_by(id => (id / 6 == star / 6, -estimates[id].best, id))[0]
  expect offered(fair) == [(star / 6, star % 6), (pick / 6, pick % 6)]
}
