// The herd book holds all that the breeder knows: who the rabbits are, how they're related and what
// the tape said. There's nothing in it about genes.
import json { Json }

pub const weeks_in_season = 10
pub const readings_a_week = 6
pub const pair_count = 3
pub const kits_a_litter = 4
pub const kits_a_week = pair_count * kits_a_litter

// A rabbit's position in the book.
pub type RabbitId = Size

pub type Sex = doe | buck
pub type Coat = cream | fawn | ginger | cocoa | silver | slate
pub type Wriggle = still | fidgety | wild

pub table Fair | week: Int | families: Int | title: Str {
  village      | 4         | 10            | "village fair"
  county       | 6         | 40            | "county fair"
  national     | 8         | 160           | "national fair"
}

pub data Pair { doe: RabbitId, buck: RabbitId }

// Rabbits with the same Birth are littermates, and shared a nursery.
pub data Birth { week: Int, parents: Pair }

// The book has no record of the births of the founders, or of a seller's breeding pair. A seller's
// rabbit names its fair, and of each family there, one young buck is offered for sale.
pub data Rabbit {
  name: Text,
  sex: Sex,
  coat: Coat,
  birth: Birth?,
  fair: Fair? = none,
  is_offered: Bool = false,
}

pub data Reading {
  rabbit: RabbitId,
  week: Int,
  mm: Int,
  wriggle: Wriggle,
  is_sellers: Bool = false,
}

pub data Litter { parents: Pair, kits: List<RabbitId> }

pub type Book {
  pub readonly week: Int,
  pub readonly rabbits: List<Rabbit>,
  pub readonly readings: List<Reading>,
}
  claim 1 <= @week <= weeks_in_season + 1
  // Parents are entered before their young, so no rabbit is its own ancestor.
  claim every id in 0..@rabbits.size { @rabbits[id].has_parents_before(id) }
  claim every reading in @readings { reading.rabbit < @rabbits.size }
  claim every week in 1..=weeks_in_season {
    @readings.count(reading => reading.week == week and not reading.is_sellers) <= readings_a_week
  }
  // The book is written in ink. Undoing a breeding takes out its kits, but never a reading.
  claim every method except [turn_back] { is_continuation(old self, self) }
  claim every method { keeps_readings(old self, self) }

pub Reading is Json
pub Book is Json

// The week and season that the player was looking at, which another tab may have left since. An id,
// a move or a message means something only there. The book's rabbits stand for it, since breeding,
// undoing and a new season all change them, and nothing within a week does.
pub type Bookmark { rabbits: List<Rabbit> }

// Whether every entry of the earlier book is in the later one, unchanged and in the same place.
pub spec fn is_continuation(earlier: Book, later: Book) -> Bool {
  keeps_readings(earlier, later)
    and earlier.rabbits.size <= later.rabbits.size
    and later.rabbits[..earlier.rabbits.size] == earlier.rabbits
}

// The same for the readings, and for the entry of each rabbit that has one.
pub spec fn keeps_readings(earlier: Book, later: Book) -> Bool {
  earlier.readings.size <= later.readings.size
    and later.readings[..earlier.readings.size] == earlier.readings
    and every reading in earlier.readings {
      later.rabbits.get(reading.rabbit) == earlier.rabbits.get(reading.rabbit)
    }
}

pub fn fair_in(week: Int) -> Fair? { Fair.all.first_where(fair => fair.week == week) }

// The claims go by this and not by the table, so that a slip there can't get past them.
pub spec fn is_fair_week(week: Int) -> Bool { week is 4 | 6 | 8 }

pub fn Pair.has(self, id: RabbitId) -> Bool { @doe == id or @buck == id }

pub fn Rabbit.is_kit_of(self, parent: RabbitId) -> Bool {
  @birth is some(birth) and birth.parents.has(parent)
}

// This is none unless the rabbit was born in the breeder's own shed.
pub fn Rabbit.home_birth(self) -> Birth? {
  if @fair is none { @birth } else { none }
}

pub fn Rabbit.has_parents_before(self, id: RabbitId) -> Bool {
  birth = @birth else return true
  birth.parents.doe < id and birth.parents.buck < id
}

pub fn Book.new() -> Book { Book { week: 1, rabbits: [], readings: [] } }

pub fn Book.ids(self) -> List<RabbitId> { List.filled_by(@rabbits.size, id => Size(id)) }

pub fn Book.bookmark(self) -> Bookmark {
  claim result.rabbits == @rabbits

  Bookmark { rabbits: @rabbits }
}

pub fn Book.is_at(self, seen: Bookmark) -> Bool {
  claim result == (@bookmark() == seen)

  @rabbits == seen.rabbits
}

pub fn Book.is_closed(self) -> Bool { @week > weeks_in_season }

pub fn Book.readings_left(self) -> Int {
  spec used = @readings.count(reading => reading.week == @week and not reading.is_sellers)
  claim result == if @week <= 10 { 6 - used } else { 0 }

  if @is_closed() { return 0 }
  readings_a_week - @readings.count(reading => reading.week == @week and not reading.is_sellers)
}

// The readings that the breeder took.
pub fn Book.own_readings(self) -> List<Reading> {
  @readings.filter(reading => not reading.is_sellers)
}

pub fn Book.enter(edit self, rabbit: Rabbit) {
  proved require rabbit.has_parents_before(@rabbits.size)

  @rabbits.push(rabbit)
}

pub fn Book.record(edit self, reading: Reading) {
  proved require reading.rabbit < @rabbits.size and reading.week == @week
  proved require reading.is_sellers or @readings_left() > 0

  @readings.push(reading)
}

pub fn Book.copy_in(edit self, sellers: [Reading]) {
  proved require every reading in sellers {
    reading.is_sellers and reading.rabbit < @rabbits.size and reading.week == @week
  }

  claim @readings == old @readings + sellers and @own_readings() == old @own_readings()
  claim @week == old @week and @rabbits == old @rabbits

  @readings.extend(sellers)
}

pub fn Book.turn_page(edit self) {
  proved require not @is_closed()

  @week += 1
}

// Goes back to last week, and takes out this week's kits, who have to be the last entries.
pub fn Book.turn_back(edit self) {
  proved require @week > 1
  require @readings.all(reading => reading.rabbit < @rabbits.size - kits_a_week)
  require @rabbits.size >= kits_a_week

  @rabbits.truncate(@rabbits.size - kits_a_week)
  @week -= 1
}

pub fn Book.readings_until(self, week: Int) -> List<Reading> {
  @readings.filter(reading => reading.week <= week)
}

pub fn Book.litters(self, week: Int) -> List<Litter> {
  var kits_of = Map<Pair, List<RabbitId>>()
  for id, rabbit in @rabbits {
    if rabbit.home_birth() is some(birth) and birth.week == week {
      kits_of.get_or_insert(birth.parents, []).push(id)
    }
  }

  kits_of.map((parents, kits) => Litter { parents, kits })
}

pub fn Book.kits(self, week: Int) -> List<RabbitId> {
  @litters(week).flat_map(litter => litter.kits)
}

// The rabbits in the shed during a week are that week's kits and their parents.
pub fn Book.residents(self, week: Int) -> List<RabbitId> {
  claim every id: RabbitId { result.has(id) == @is_resident(id, week) }

  @ids().filter(id => @is_resident(id, week))
}

pub fn Book.is_resident(self, id: RabbitId, week: Int) -> Bool {
  claim result == any kit, entry in @rabbits {
    entry.fair is none
      and entry.birth is some(birth)
      and birth.week == week
      and (id == kit or id == birth.parents.doe or id == birth.parents.buck)
  }

  rabbit = @rabbits.get(id) else return false
  rabbit.home_birth()?.week == week
    or @rabbits.any(
      kit => kit.home_birth() is some(birth) and birth.week == week and birth.parents.has(id)
    )
}

// A buck is for sale all through the week of his fair, even while he has a hutch.
pub fn Book.is_for_sale(self, id: RabbitId, week: Int) -> Bool {
  claim if result { is_fair_week(week) }

  rabbit = @rabbits.get(id) else return false
  rabbit.is_offered and rabbit.fair?.week == week
}

pub fn Book.for_sale(self, week: Int) -> List<RabbitId> {
  @ids().filter(id => @is_for_sale(id, week))
}

// Whether this is a buck from a fair who went on to be bred.
pub fn Book.was_bought(self, id: RabbitId) -> Bool {
  @rabbits[id].fair is some(fair) and @is_resident(id, fair.week + 1)
}

// Those that can be measured, ranked and bred in a week.
pub fn Book.candidates(self, week: Int) -> List<RabbitId> {
  claim every id: RabbitId {
    result.has(id) == (@is_resident(id, week) or @is_for_sale(id, week))
  }

  @ids().filter(id => @is_candidate(id, week))
}

pub fn Book.is_candidate(self, id: RabbitId, week: Int) -> Bool {
  @is_resident(id, week) or @is_for_sale(id, week)
}

// The last week that a rabbit spent in the shed, if it's no longer there.
pub fn Book.week_left(self, id: RabbitId) -> Int? {
  claim if result is some(week) { 1 <= week < @week }
  claim every week in 1..=@week {
    (result == week)
      == (week < @week
        and @is_resident(id, week)
        and every later in week + 1..=@week { not @is_resident(id, later) })
  }

  if @is_resident(id, @week) { return none }
  for week in reverse 1..@week {
    if @is_resident(id, week) { return week }
  }

  none
}
