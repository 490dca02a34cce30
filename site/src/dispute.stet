// The times when the tape and the book name different rabbits as the best of their sex.
import ./book { Book, Sex }
import ./estimate { Standing }
import ./tape

// The star has the longest average on the tape, but the book ranks its own pick higher.
pub data Dispute { week: Int, sex: Sex, star: Standing, star_tape_mm: Int, pick: Standing }

pub fn in_week(herd: Book, week: Int) -> List<Dispute> {
  standings = estimate.ranking(herd, week)
  Sex.all.filter_map(sex => among(herd, week, sex, standings))
}

fn among(herd: Book, week: Int, sex: Sex, standings: [Standing]) -> Dispute? {
  readings = herd.readings_until(week)
  contenders = standings.filter(standing => herd.rabbits[standing.id].sex == sex)
  star_tape_mm = try contenders.filter_map(standing => tape.average(readings, standing.id)).max()
  star = try contenders.first_where(standing => tape.average(readings, standing.id) == star_tape_mm)
  pick = contenders[0]
  if pick.estimate.best == star.estimate.best { return none }

  // The best of a few poor readings tempts nobody.
  if star_tape_mm <= pick.estimate.best { return none }
  Dispute { week, sex, star, star_tape_mm, pick }
}
