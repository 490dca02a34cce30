// Who gets the six hutches next week. Each doe is paired with the buck directly below her.
import json { Json }
import ./book { Book, Pair, RabbitId, Sex, pair_count }

// A hutch's place in its row, from the left.
pub type Column = Size where it < pair_count

// The three hutches for one sex. Any of them may be empty, and no rabbit has two.
pub type Row { pub readonly hutches: List<RabbitId?> }
  claim @hutches.size == pair_count
  claim every later in 0..pair_count {
    every earlier in 0..later {
      @hutches[later] is none or @hutches[earlier] != @hutches[later]
    }
  }

pub data Plan { does: Row, bucks: Row }

// Older builds saved only the ids, and kept those rabbits to the left. They can still read this.
pub data SavedRow is Json { ids: List<RabbitId>, columns: List<Column> = [0, 1, 2] }

pub Row is StandIn {
  fn stand_in(self) -> SavedRow {
    SavedRow {
      ids: @hutches.filter_map(tenant => tenant),
      columns: columns().filter(column => @hutches[column] is not none),
    }
  }

  fn from_stand_in(take saved: SavedRow) -> Row? {
    var row = Row()
    for i, id in saved.ids {
      column = try saved.columns.get(i)
      if row.has(id) or row.hutches[column] is not none { return none }
      row.hutches[column] = id
    }

    row
  }
}

pub Plan is Json

pub fn columns() -> List<Column> { [0, 1, 2] }

fn Row.new() -> Row { Row { hutches: [none, none, none] } }

pub fn Row.has(self, id: RabbitId) -> Bool { @hutches.has(id) }

// Returns false if the hutches are full, or the rabbit has one already.
pub fn Row.add(edit self, id: RabbitId) -> Bool {
  claim result == (old @hutches.has(none) and not old @hutches.has(id))
  claim if not result { identical(self, old self) }

  // It takes the leftmost empty hutch, and no other changes.
  claim if result {
    every column, was in old @hutches {
      is_leftmost_empty = was is none and not (old @hutches)[..column].has(none)
      @hutches[column] == if is_leftmost_empty { some(id) } else { was }
    }
  }

  if @has(id) { return false }
  column = @hutches.find(none) else return false
  @hutches[column] = id
  true
}

pub fn Row.remove(edit self, id: RabbitId) {
  claim every column, was in old @hutches {
    @hutches[column] == if was == id { none } else { was }
  }

  if @hutches.find(id) is some(column) { @hutches[column] = none }
}

// The other hutches move aside and keep their order, whether or not they're empty.
pub fn Row.move(edit self, id: RabbitId, to: Column) {
  claim if old @hutches.has(id) { @hutches[to] == id } else { identical(self, old self) }
  claim @hutches.filter(tenant => tenant != id) == old @hutches.filter(tenant => tenant != id)

  from = @hutches.find(id) else return
  _ = @hutches.remove(from)
  @hutches.insert(to, id)
}

pub fn Plan.new() -> Plan { Plan { does: Row(), bucks: Row() } }

// The plan that this week's kits were bred from. They have to be the book's last entries.
pub fn last_bred(herd: Book) -> Plan {
  claim every chosen: Plan {
    if is_bred_from(herd, chosen) { result == chosen }
  }

  kits = herd.rabbits[herd.rabbits.size - book.kits_a_week..]
  var bred = Plan()
  for column in columns() {
    birth = kits[book.kits_a_litter * column].birth else panic("a kit has no parents")
    _ = bred.does.add(birth.parents.doe)
    _ = bred.bucks.add(birth.parents.buck)
  }

  bred
}

// Whether the book ends with this plan's three litters, in order.
pub spec fn is_bred_from(herd: Book, chosen: Plan) -> Bool {
  herd.rabbits.size >= 12 and every column in 0..3 {
    herd.rabbits[herd.rabbits.size - 12 + 4 * column].birth is some(birth)
      and birth.parents.doe == chosen.does.hutches[column]
      and birth.parents.buck == chosen.bucks.hutches[column]
  }
}

pub fn Plan.row(self, sex: Sex) -> edit Row {
  match sex {
    :doe => @does
    :buck => @bucks
  }
}

pub fn Plan.has(self, id: RabbitId) -> Bool { @does.has(id) or @bucks.has(id) }

pub fn Plan.has_room(self, sex: Sex) -> Bool { @row(sex).hutches.has(none) }

pub fn Plan.is_full(self) -> Bool { not @has_room(:doe) and not @has_room(:buck) }

// The buck from this week's fair who has a hutch, if one has.
pub fn Plan.bought(self, herd: Book) -> RabbitId? {
  @bucks.hutches.filter_map(tenant => tenant).first_where(id => herd.is_for_sale(id, herd.week))
}

// Whether everyone in the plan is in the right row, and lives in the shed. Just one buck may be for
// sale instead.
pub fn Plan.suits(self, herd: Book) -> Bool {
  spec for_sale =
    @bucks.hutches.count(tenant => tenant is some(id) and herd.is_for_sale(id, herd.week))
  claim result
    == (every tenant in @does.hutches {
      if tenant is some(id) {
        herd.is_resident(id, herd.week) and herd.rabbits[id].sex == :doe
      }
    }
      and every tenant in @bucks.hutches {
        if tenant is some(id) {
          herd.is_candidate(id, herd.week) and herd.rabbits[id].sex == :buck
        }
      }
      and for_sale <= 1)

  @does.hutches.all(tenant => is_suitable(herd, tenant, :doe))
    and @bucks.hutches.all(tenant => is_suitable(herd, tenant, :buck))
    and @bucks.hutches.count(tenant => tenant is some(id) and herd.is_for_sale(id, herd.week)) <= 1
}

fn is_suitable(herd: Book, tenant: RabbitId?, sex: Sex) -> Bool {
  id = tenant else return true
  is_at_hand = herd.is_resident(id, herd.week) or (sex == :buck and herd.is_for_sale(id, herd.week))
  is_at_hand and herd.rabbits[id].sex == sex
}

// Whether every rabbit that had a hutch still has that very one, unless it's the one that's
// leaving.
pub spec fn moves_nobody(earlier: Plan, later: Plan, leaving: RabbitId?) -> Bool {
  every column in 0..pair_count {
    (doe, buck) = (earlier.does.hutches[column], earlier.bucks.hutches[column])
    (doe is none or doe == leaving or later.does.hutches[column] == doe)
      and (buck is none or buck == leaving or later.bucks.hutches[column] == buck)
  }
}

// Gives each empty hutch, from the left, to the first of these rabbits that can have it. It never
// buys.
pub fn Plan.fill(edit self, herd: Book, favorites: [RabbitId]) {
  claim moves_nobody(old self, self, none)
  claim every id: RabbitId {
    if herd.is_for_sale(id, herd.week) { @has(id) == old @has(id) }
  }

  for id in favorites {
    if not herd.is_for_sale(id, herd.week) { _ = @row(herd.rabbits[id].sex).add(id) }
  }
}

// Returns false if he isn't for sale, there's no room, or he or the other buck has a hutch already.
pub fn Plan.buy(edit self, herd: Book, id: RabbitId) -> Bool {
  spec has_bought = any tenant in old @bucks.hutches {
    tenant is some(buck) and herd.is_for_sale(buck, herd.week)
  }

  claim result
    == (herd.is_for_sale(id, herd.week) and old @bucks.hutches.has(none) and not has_bought)
  claim if not result { identical(self, old self) }

  // He takes the leftmost empty buck's hutch, and no other changes.
  claim @does == old @does
  claim if result {
    every column, was in old @bucks.hutches {
      is_leftmost_empty = was is none and not (old @bucks.hutches)[..column].has(none)
      @bucks.hutches[column] == if is_leftmost_empty { some(id) } else { was }
    }
  }

  herd.is_for_sale(id, herd.week) and @bought(herd) is none and @bucks.add(id)
}

pub fn Plan.pair(self, column: Column) -> Pair? {
  claim match result {
    some(pair) => pair.doe == @does.hutches[column] and pair.buck == @bucks.hutches[column]
    none => @does.hutches[column] is none or @bucks.hutches[column] is none
  }

  Pair { doe: try @does.hutches[column], buck: try @bucks.hutches[column] }
}

pub fn Plan.pairs(self) -> List<Pair> {
  claim if @is_full() {
    result.size == 3 and every column, pair in result {
      pair.doe == @does.hutches[column] and pair.buck == @bucks.hutches[column]
    }
  }

  columns().filter_map(column => @pair(column))
}
