// Makes a fair. The sellers rear and measure their families here, which takes the strangers' genes.
// Every other step is in fairs.stet, which can't ask about them.
import ./births { Arrival }
import ./book { Fair, RabbitId, Reading }
import ./fairs { Family }
import ./nature { Body }
import ./streams

// What a fair adds to the book: two families, and their sellers' readings.
pub data Stall { arrivals: List<Arrival> = [], readings: List<Reading> = [] }

// This isn't given the herd, so nothing that the breeder has done can change it. Its rabbits are
// numbered from `first`. The tape's pick and his family come first, which is how the stall knows
// him from the book's.
pub fn stall_in(seed: u32, has_fairs: Bool, week: Int, first: RabbitId) -> Stall {
  claim result.arrivals.is_empty() == not (has_fairs and book.is_fair_week(week))
  claim every arrival in result.arrivals { arrival.entry.fair?.week == week }

  // The seller has measured each of them once.
  claim result.readings.size == result.arrivals.size
  claim every i, reading in result.readings {
    reading.rabbit == first + i and reading.week == week and reading.is_sellers
  }

  var stall = Stall {}
  fair = book.fair_in(week) else return stall
  if not has_fairs { return stall }

  drawn = fairs.draw_families(seed, fair)
  families = List.filled_by(drawn.size, place => as_measured(seed, fair, place, drawn[place]))
  for pen, buck in fairs.bucks_for_sale(families) {
    invariant pen == 0 or not stall.arrivals.is_empty()

    start = first + stall.arrivals.size
    stall.arrivals.append(fairs.as_entered(seed, fair, pen, drawn[buck.family], buck.id, start))
    for reading in families[buck.family].readings {
      stall.readings.push(Reading { ..reading, rabbit: start + reading.rabbit })
    }
  }

  stall
}

// What a seller can say of the family in this place at the fair.
fn as_measured(seed: u32, fair: Fair, place: Int, family: [Arrival]) -> Family {
  claim result.readings.size == family.size
  claim every id, reading in result.readings {
    reading.rabbit == id and reading.week == fair.week and reading.is_sellers
  }

  var bodies = List<Body>(), readings = List<Reading>()
  for id, arrival in family {
    bodies.push(nature.grow(arrival.entry.birth, arrival.luck, bodies))
    luck = streams.luck(seed, :sellers_reading(fair, place * family.size + id))
    (mm, wriggle) = bodies[id].measure(luck)
    readings.push(Reading { rabbit: id, week: fair.week, mm, wriggle, is_sellers: true })
  }

  Family { rabbits: family.map(arrival => arrival.entry), readings }
}
