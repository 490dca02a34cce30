// How the book came to its opinion of one rabbit, told one group of relatives at a time.
import ./book { Book, Rabbit, RabbitId, Reading }
import ./estimate { Estimate }

// These are in the order that the book hears them.
pub table Witness | title: Str {
  others          | "Rest of the herd"
  parents         | "+ Parents"
  siblings        | "+ Siblings"
  itself          | "+ Own ears"
  young           | "+ Young"
}

// The estimate counts this witness's readings, and those of every witness before.
pub data Testimony { key witness: Witness, readings: List<Reading>, so_far: Estimate }

pub fn about(herd: Book, id: RabbitId) -> List<Testimony> {
  relations = herd.ids().map(other => relation(herd.rabbits, id, other))
  Witness.all.map(witness => {
    heard = herd.readings.filter(reading => Int(relations[reading.rabbit]) <= Int(witness))
    readings = heard.filter(reading => relations[reading.rabbit] == witness)
    Testimony { witness, readings, so_far: estimate.from_readings(herd.rabbits, heard)[id] }
  })
}

// Half siblings count as siblings.
fn relation(rabbits: [Rabbit], id: RabbitId, other: RabbitId) -> Witness {
  if other == id { return :itself }
  if rabbits[other].is_kit_of(id) { return :young }
  parents = rabbits[id].birth?.parents else return :others
  if parents.has(other) { return :parents }
  shares_parent = rabbits[other].is_kit_of(parents.doe) or rabbits[other].is_kit_of(parents.buck)
  if shares_parent { :siblings } else { :others }
}
