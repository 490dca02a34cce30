// A finished season, with the truth set beside what the breeder knew and chose at the time.
import ./book { Book, Fair, RabbitId, Reading }
import ./dispute { Dispute }
import ./estimate { Estimate }
import ./game { Game, Truth }
import ./tape

pub type Hindsight { pub readonly herd: Book, pub readonly truths: List<Truth> }

// One rabbit in one week. It has a partner if it was kept or bought.
pub data Choice {
  week: Int,
  id: RabbitId,
  is_for_sale: Bool,
  partner: RabbitId?,
  readings: List<Reading>,
  believed: Estimate,
  truth: Truth,
}

pub type Winner = book | tape | neither

// A rabbit that was let go, in favor of a worse one of the same sex.
pub data Regret { lost: Choice, kept: Choice }

pub fn of(season: Game) -> Hindsight? {
  claim result?.truths == season.truths()
  claim if result is some(past) { past.herd == season.herd }

  Hindsight { herd: season.herd, truths: try season.truths() }
}

// An unsold buck doesn't leave the shed, since he was never in it.
pub fn Choice.has_left(self) -> Bool { @partner is none and not @is_for_sale }

pub fn weeks() -> List<Int> { List.filled_by(book.weeks_in_season, i => i + 1) }

// The kits' average true value, from the litters that came with the shed to generation ten.
pub fn Hindsight.progress(self) -> List<Int> {
  List.filled_by(book.weeks_in_season + 1, generation => {
    lengths = @herd.kits(generation + 1).map(id => @truths[id].inherited_mm)
    tape.mean(lengths) else panic("a week had no kits")
  })
}

// These are in the order that the book ranked them then.
pub fn Hindsight.choices(self, week: Int) -> List<Choice> {
  // Everyone who was in the shed or for sale is here, with their own truth and all their readings
  // up to then.
  claim is_permutation(result.map(choice => choice.id), @herd.candidates(week))
  claim every choice in result { choice.truth == @truths[choice.id] }
  claim every choice in result {
    so_far = @herd.readings.filter(reading => reading.week <= week)
    choice.readings == so_far.filter(reading => reading.rabbit == choice.id)
  }

  readings = @herd.readings_until(week)
  pairs = @herd.litters(week + 1).map(litter => litter.parents)
  estimate.ranking(@herd, week).map(standing => {
    id = standing.id
    pair = pairs.first_where(parents => parents.has(id))
    Choice {
      week,
      id,
      is_for_sale: @herd.is_for_sale(id, week),
      partner: pair.map(parents => if parents.doe == id { parents.buck } else { parents.doe }),
      readings: tape.readings_of(readings, id),
      believed: standing.estimate,
      truth: @truths[id],
    }
  })
}

pub fn Hindsight.all_choices(self) -> List<Choice> { weeks().flat_map(week => @choices(week)) }

// The bucks for sale, in the order that they were offered.
pub fn Hindsight.offers(self) -> List<Choice> {
  Fair.all
    .flat_map(fair => @choices(fair.week))
    .filter(choice => choice.is_for_sale)
    .sorted_by(choice => choice.id)
}

pub fn Hindsight.disputes(self) -> List<Dispute> {
  weeks().flat_map(week => dispute.in_week(@herd, week))
}

pub fn Hindsight.winner(self, found: Dispute) -> Winner {
  lead = @truths[found.pick.id].inherited_mm - @truths[found.star.id].inherited_mm
  if lead > 0 { :book } else if lead < 0 { :tape } else { :neither }
}

// What a perfect tape would have said.
pub fn Hindsight.ear_mm(self, id: RabbitId) -> Int {
  @truths[id].inherited_mm + @truths[id].nursery_mm
}

// A seller's blunder is no embarrassment to the breeder.
pub fn Hindsight.worst_reading(self) -> Reading? {
  claim if result is some(worst) { @herd.readings.has(worst) and not worst.is_sellers }

  @herd.own_readings().max_by(reading => (reading.mm - @ear_mm(reading.rabbit)).abs())
}

pub fn Hindsight.biggest_regret(self) -> Regret? {
  var regrets = List<Regret>()
  for week in weeks() {
    choices = @choices(week)
    for lost in choices.filter(choice => choice.has_left()) {
      sex = @herd.rabbits[lost.id].sex
      favored =
        choices.filter(choice => choice.partner is not none and @herd.rabbits[choice.id].sex == sex)
      regrets.append(favored.map(kept => Regret { lost, kept }))
    }
  }

  regrets.filter(regret => regret.cost_mm() > 0).max_by(regret => regret.cost_mm())
}

fn Regret.cost_mm(self) -> Int { @lost.truth.inherited_mm - @kept.truth.inherited_mm }
