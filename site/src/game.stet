// A season of breeding. This is the only file that has both the book and the rabbits themselves.
import json { Json }
import random { Rng }
import ./births { Arrival }
import ./book { Book, Rabbit, RabbitId, Reading }
import ./nature { Body }
import ./plan { Plan }
import ./sellers
import ./streams
import ./undo

pub type Seed = u32
pub type Refusal = not_in_shed | no_time_left | unfit_plan | cannot_undo

pub data Truth { inherited_mm: Int, nursery_mm: Int }

pub type Game {
  pub readonly seed: Seed,
  // A season that was saved before there were fairs has none.
  pub readonly has_fairs: Bool = false,
  pub readonly herd: Book,
  bodies: List<Body>,
}
  claim @bodies.size == @herd.rabbits.size
  // Nothing that the breeder does changes an entry in the book, or a rabbit that's been born.
  // Undoing a breeding takes its kits away, and leaves the rest as they were.
  claim every method except [undo_breeding] { is_continuation(old self, self) }
  // A reading gets into the book only by being taken, or from a seller as the week opens.
  claim every method except [measure, breed] { @herd.readings == old @herd.readings }
  // Only breeding and undoing it change which rabbits there are, or what week it is.
  claim every pub method except [breed, undo_breeding] {
    @bodies == old @bodies and @herd.week == old @herd.week
  }
  // Once the genes have been shown, there's no way back to choosing pairs.
  claim every method {
    if old @herd.is_closed() { @herd.is_closed() }
  }

pub Game is Json

pub spec fn is_continuation(earlier: Game, later: Game) -> Bool {
  later.seed == earlier.seed
    and later.has_fairs == earlier.has_fairs
    and book.is_continuation(earlier.herd, later.herd)
    and later.bodies[..earlier.bodies.size] == earlier.bodies
}

// Whether this is the later game a week back, with just its last twelve rabbits missing.
pub spec fn is_week_before(earlier: Game, later: Game) -> Bool {
  is_continuation(earlier, later)
    and earlier.herd.week == later.herd.week - 1
    and earlier.herd.readings == later.herd.readings
    and earlier.herd.rabbits.size == later.herd.rabbits.size - 12
}

pub fn Game.new(seed: Seed, has_fairs: Bool = true) -> Game {
  claim result.has_fairs == has_fairs
  claim result.seed == seed and result.herd.week == 1 and result.herd.readings.is_empty()
  claim result.ends_with(0, births.at_start(seed))

  var game = Game { seed, has_fairs, herd: Book(), bodies: [] }
  game.welcome(births.at_start(seed))
  game
}

pub fn Game.measure(edit self, id: RabbitId) -> Reading {
  spec is_at_hand =
    old @herd.is_resident(id, old @herd.week) or old @herd.is_for_sale(id, old @herd.week)
  claim succeeds == (is_at_hand and old @herd.readings_left() > 0)
  claim identical(@bodies, old @bodies) and identical(@herd.rabbits, old @herd.rabbits)
  claim if succeeds { @herd.readings == old @herd.readings + [result] }
  claim if succeeds {
    result.rabbit == id and result.week == @herd.week and not result.is_sellers
  }

  // What goes in the book is what the tape said, however unlikely.
  claim if succeeds {
    (result.mm, result.wriggle) == @bodies[id].measure(old @luck_of_tape())
  }

  claim if fails { identical(self, old self) }

  if not @herd.is_candidate(id, @herd.week) { fail Refusal.not_in_shed }
  if @herd.readings_left() <= 0 { fail Refusal.no_time_left }
  (mm, wriggle) = @bodies[id].measure(@luck_of_tape())
  reading = Reading { rabbit: id, week: @herd.week, mm, wriggle }
  @herd.record(reading)
  reading
}

pub fn Game.breed(edit self, chosen: Plan) {
  claim succeeds == old @allows(chosen)
  claim if succeeds { @herd.week == old @herd.week + 1 } else { identical(self, old self) }

  // The kits and the fair are those that the seed gives, so no gene or reading has a say in them.
  claim if succeeds {
    kits = births.in_week(@seed, @herd.week, old @herd.rabbits, chosen.pairs())
    stall = sellers.stall_in(@seed, @has_fairs, @herd.week, old @bodies.size + 12)
    @ends_with(old @bodies.size, kits + stall.arrivals)
      and @herd.rabbits[old @bodies.size + 12..] == stall.arrivals.map(arrival => arrival.entry)
      and @herd.readings == old @herd.readings + stall.readings
  }

  // Every parent is from the shed, but for at most one buck, who was for sale that very week.
  claim if succeeds {
    herd = old @herd
    pairs = chosen.pairs()
    pairs.count(pair => not herd.is_resident(pair.buck, herd.week)) <= 1 and every pair in pairs {
      herd.is_resident(pair.doe, herd.week)
        and (herd.is_resident(pair.buck, herd.week) or herd.is_for_sale(pair.buck, herd.week))
    }
  }

  // The first doe and the first buck have the first four kits, and so on.
  claim if succeeds {
    first = old @herd.rabbits.size
    @herd.rabbits.size >= first + 12 and every i in 0..12 {
      @herd.rabbits[first + i].home_birth() is some(birth)
        and birth.week == @herd.week
        and birth.parents.doe == chosen.does.hutches[i / 4]
        and birth.parents.buck == chosen.bucks.hutches[i / 4]
    }
  }

  // In a fair's week, the rest are sellers' rabbits and sellers' readings, so the book ends with a
  // reading of that week. In any other, the kits are all that's added.
  claim if succeeds {
    if @has_fairs and book.is_fair_week(@herd.week) {
      every rabbit in @herd.rabbits[old @bodies.size + 12..] { rabbit.fair is not none }
        and @herd.own_readings() == old @herd.own_readings()
        and @herd.readings.size > old @herd.readings.size
        and @herd.readings.last()?.week == @herd.week
    } else {
      @bodies.size == old @bodies.size + 12 and @herd.readings == old @herd.readings
    }
  }

  if not @allows(chosen) { fail Refusal.unfit_plan }
  @herd.turn_page()
  kits = births.in_week(@seed, @herd.week, @herd.rabbits, chosen.pairs())
  stall = sellers.stall_in(@seed, @has_fairs, @herd.week, @bodies.size + kits.size)
  @welcome(kits + stall.arrivals)
  @herd.copy_in(stall.readings)
}

// Returns the plan that was bred. All luck is drawn from the seed, the week and the count of
// readings, so there's none to put back.
pub fn Game.undo_breeding(edit self) -> Plan {
  claim succeeds == (undo.obstacle_in_book(old @herd) is none)
  claim if succeeds { is_week_before(self, old self) } else { identical(self, old self) }
  claim if succeeds { result == plan.last_bred(old @herd) }

  if undo.obstacle_in_book(@herd) is not none { fail Refusal.cannot_undo }
  bred = plan.last_bred(@herd)
  @herd.turn_back()
  @bodies.truncate(@herd.rabbits.size)
  bred
}

// What each rabbit really was, by id.
pub fn Game.truths(self) -> List<Truth>? {
  claim (result is none) == (@herd.week <= 10)
  claim if result is some(truths) {
    truths.size == @bodies.size and every id, body in @bodies {
      truths[id].inherited_mm == body.inherited_mm() and truths[id].nursery_mm == body.nursery_mm
    }
  }

  if not @herd.is_closed() { return none }
  @bodies.map(body => Truth { inherited_mm: body.inherited_mm(), nursery_mm: body.nursery_mm })
}

fn Game.allows(self, chosen: Plan) -> Bool {
  claim result
    == (@herd.week <= 10
      and not chosen.does.hutches.has(none)
      and not chosen.bucks.hutches.has(none)
      and chosen.suits(@herd))

  not @herd.is_closed() and chosen.is_full() and chosen.suits(@herd)
}

fn Game.luck_of_tape(self) -> Rng { streams.luck(@seed, :own_reading(@herd.own_readings().size)) }

fn Game.welcome(edit self, arrivals: [Arrival]) {
  claim @ends_with(old @bodies.size, arrivals) and @herd.week == old @herd.week

  for arrival in arrivals {
    @add(arrival.entry, nature.grow(arrival.entry.birth, arrival.luck, @bodies))
  }
}

fn Game.add(edit self, rabbit: Rabbit, take body: Body) {
  require rabbit.has_parents_before(@bodies.size)

  @herd.enter(rabbit)
  @bodies.push(body)
}

// Whether the rabbits from `first` on are just these arrivals, in order. Each has the entry that
// was settled for it, and the body that its own luck and its entry's parents give.
spec fn Game.ends_with(self, first: Int, arrivals: [Arrival]) -> Bool {
  @bodies.size == first + arrivals.size and every i, arrival in arrivals {
    @herd.rabbits[first + i] == arrival.entry
      and @bodies[first + i] == match arrival.entry.birth {
        none => nature.founder(arrival.luck)
        some(birth) =>
          nature.kit_of(@bodies[birth.parents.doe], @bodies[birth.parents.buck], arrival.luck)
      }
  }
}

// Only claims call these two.
pub fn Game.after_measuring(self, id: RabbitId) -> Game {
  var next = copy self
  _ = next.measure(id) catch _ { return next }
  next
}

pub fn Game.after_breeding(self, chosen: Plan) -> Game? {
  var next = copy self
  next.breed(chosen) catch _ { return none }
  next
}

// Give the same book to a herd with any other genes, and breeding writes just the same in it. The
// tape has the same luck too.
pub proof fn genes_leave_no_mark(one: Game, other: Game, chosen: Plan) {
  require one.seed == other.seed and one.has_fairs == other.has_fairs and one.herd == other.herd
  claim identical(one.luck_of_tape(), other.luck_of_tape())
  claim if one.after_breeding(chosen) returns first
      and other.after_breeding(chosen) returns second {
    first?.herd == second?.herd
  }
}

// The same pairs have the same kits, whatever has been measured.
pub proof fn readings_change_no_kit(one: Game, other: Game, chosen: Plan) {
  require one.seed == other.seed
    and one.has_fairs == other.has_fairs
    and one.herd.week == other.herd.week
  require one.herd.rabbits == other.herd.rabbits and one.bodies == other.bodies
  claim if one.after_breeding(chosen) returns first
      and other.after_breeding(chosen) returns second {
    first?.herd.rabbits == second?.herd.rabbits and first?.bodies == second?.bodies
  } by {
    if one.after_breeding(chosen) returns some(next)
        and other.after_breeding(chosen) returns some(other_next) {
      kits = births.in_week(next.seed, next.herd.week, one.herd.rabbits, chosen.pairs())
      stall = sellers.stall_in(next.seed, next.has_fairs, next.herd.week, one.bodies.size + 12)
      grow_alike(next, other_next, one.bodies.size, kits + stall.arrivals, next.bodies.size)
    }
  }
}

// A seller's kits arrive along with their parents, so this goes through them one at a time.
proof fn grow_alike(one: Game, other: Game, first: Int, arrivals: [Arrival], count: Int) {
  require 0 <= first <= count <= one.bodies.size
  require one.ends_with(first, arrivals) and other.ends_with(first, arrivals)
  require one.bodies[..first] == other.bodies[..first]
  claim one.bodies[..count] == other.bodies[..count]

  if count > first { grow_alike(one, other, first, arrivals, count - 1) }
}

// Whatever has been measured or bred, a week opens with the same strangers and the same readings.
pub proof fn nothing_changes_a_fair(one: Game, other: Game, chosen: Plan, other_chosen: Plan) {
  require one.seed == other.seed and one.has_fairs == other.has_fairs
  require one.herd.week == other.herd.week and one.bodies.size == other.bodies.size
  claim if one.after_breeding(chosen) returns some(first)
      and other.after_breeding(other_chosen) returns some(second) {
    start = one.bodies.size + 12
    first.herd.rabbits[start..] == second.herd.rabbits[start..]
      and first.herd.readings[one.herd.readings.size..]
        == second.herd.readings[other.herd.readings.size..]
  }
}

// The book has nothing against undoing a breeding, unless that opened a fair or the show.
pub proof fn breeding_can_be_undone(start: Game, chosen: Plan) {
  require every reading in start.herd.readings { reading.week <= start.herd.week }
  require start.herd.week < 10 and not (start.has_fairs and book.is_fair_week(start.herd.week + 1))
  claim if start.after_breeding(chosen) returns some(bred) {
    undo.obstacle_in_book(bred.herd) is none
  }
}
