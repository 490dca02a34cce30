// The herd book holds all that the breeder knows: who the rabbits are, how they're related and what
// the tape said. There's nothing in it about genes.
import json { Json }

pub const weeks_in_season = 10
pub const readings_a_week = 6

// A rabbit's position in the book.
pub type RabbitId = Size

pub type Sex = doe | buck
pub type Coat = cream | fawn | ginger | cocoa | silver | slate
pub type Wriggle = still | fidgety | wild

pub data Pair { doe: RabbitId, buck: RabbitId }

// Rabbits with the same Birth are littermates, and shared a nursery.
pub data Birth { week: Int, parents: Pair }

// The founders were bought in, so the book has no record of their births.
pub data Rabbit { name: Text, sex: Sex, coat: Coat, birth: Birth? }

pub data Reading { rabbit: RabbitId, week: Int, mm: Int, wriggle: Wriggle }
pub data Litter { parents: Pair, kits: List<RabbitId> }

pub type Book {
  pub readonly week: Int,
  pub readonly rabbits: List<Rabbit>,
  pub readonly readings: List<Reading>,
}
  claim 1 <= @week <= weeks_in_season + 1
  // Parents are entered before their young, so no rabbit is its own ancestor.
  claim every id in 0..@rabbits.size { @rabbits[id].has_parents_before(id) }
  claim every reading in @readings { reading.rabbit < @rabbits.size }
  claim every week in 1..=weeks_in_season {
    @readings.count(reading => reading.week == week) <= readings_a_week
  }
  // The book is written in ink.
  claim every method { is_continuation(old self, self) }

pub Reading is Json
pub Book is Json

// Whether every entry of the earlier book is in the later one, unchanged and in the same place.
pub spec fn is_continuation(earlier: Book, later: Book) -> Bool {
  earlier.readings.size <= later.readings.size
    and later.readings[..earlier.readings.size] == earlier.readings
    and earlier.rabbits.size <= later.rabbits.size
    and later.rabbits[..earlier.rabbits.size] == earlier.rabbits
}

pub fn Pair.has(self, id: RabbitId) -> Bool { @doe == id or @buck == id }

pub fn Rabbit.is_kit_of(self, parent: RabbitId) -> Bool {
  @birth is some(birth) and birth.parents.has(parent)
}

pub fn Rabbit.has_parents_before(self, id: RabbitId) -> Bool {
  birth = @birth else return true
  birth.parents.doe < id and birth.parents.buck < id
}

pub fn Book.new() -> Book { Book { week: 1, rabbits: [], readings: [] } }

pub fn Book.ids(self) -> List<RabbitId> { List.filled_by(@rabbits.size, id => Size(id)) }

pub fn Book.is_closed(self) -> Bool { @week > weeks_in_season }

pub fn Book.readings_left(self) -> Int {
  claim (result > 0) == (@week <= 10 and @readings.count(reading => reading.week == @week) < 6)

  if @is_closed() { return 0 }
  readings_a_week - @readings.count(reading => reading.week == @week)
}

pub fn Book.enter(edit self, rabbit: Rabbit) {
  proved require rabbit.has_parents_before(@rabbits.size)

  @rabbits.push(rabbit)
}

pub fn Book.record(edit self, reading: Reading) {
  proved require reading.rabbit < @rabbits.size and reading.week == @week
  proved require @readings_left() > 0

  @readings.push(reading)
}

pub fn Book.turn_page(edit self) {
  proved require not @is_closed()

  @week += 1
}

pub fn Book.readings_until(self, week: Int) -> List<Reading> {
  @readings.filter(reading => reading.week <= week)
}

pub fn Book.litters(self, week: Int) -> List<Litter> {
  var kits_of = Map<Pair, List<RabbitId>>()
  for id, rabbit in @rabbits {
    if rabbit.birth is some(birth) and birth.week == week {
      kits_of.get_or_insert(birth.parents, []).push(id)
    }
  }

  kits_of.map((parents, kits) => Litter { parents, kits })
}

pub fn Book.kits(self, week: Int) -> List<RabbitId> {
  @litters(week).flat_map(litter => litter.kits)
}

// The rabbits in the shed during a week are that week's kits and their parents.
pub fn Book.residents(self, week: Int) -> List<RabbitId> {
  claim every id: RabbitId { result.has(id) == @is_resident(id, week) }

  @ids().filter(id => @is_resident(id, week))
}

pub fn Book.is_resident(self, id: RabbitId, week: Int) -> Bool {
  claim result == any kit, entry in @rabbits {
    entry.birth is some(birth)
      and birth.week == week
      and (id == kit or id == birth.parents.doe or id == birth.parents.buck)
  }

  rabbit = @rabbits.get(id) else return false
  rabbit.birth?.week == week
    or @rabbits.any(
      kit => kit.birth is some(birth) and birth.week == week and birth.parents.has(id)
    )
}

// The last week that a rabbit spent in the shed, if it's no longer there.
pub fn Book.week_left(self, id: RabbitId) -> Int? {
  claim if result is some(week) { 1 <= week < @week }
  claim every week in 1..=@week {
    (result == week)
      == (week < @week
        and @is_resident(id, week)
        and every later in week + 1..=@week { not @is_resident(id, later) })
  }

  if @is_resident(id, @week) { return none }
  for week in reverse 1..@week {
    if @is_resident(id, week) { return week }
  }

  none
}
