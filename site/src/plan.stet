// Who gets the six hutches next week. The first doe is paired with the first buck, and so on.
import json { Json }
import ./book { Book, Pair, RabbitId, Sex }

pub const pair_count = 3

// The three hutches for one sex.
pub type Row { pub readonly ids: List<RabbitId> }
  claim @ids.size <= pair_count
  // allow(slow-guard): a row has three rabbits at most.
  claim every later in 0..@ids.size {
    every earlier in 0..later { @ids[earlier] != @ids[later] }
  }

pub data Plan { does: Row, bucks: Row }

pub Row is Json
pub Plan is Json

// Returns false if the hutches are full, or the rabbit has one already.
pub fn Row.add(edit self, id: RabbitId) -> Bool {
  claim result == (old @ids.size < 3 and not old @ids.has(id))
  claim if result { @ids == old @ids + [id] } else { identical(self, old self) }

  if @ids.size == pair_count or @ids.has(id) { return false }
  @ids.push(id)
  true
}

pub fn Row.remove(edit self, id: RabbitId) {
  claim not @ids.has(id)
  claim every other in old @ids { other == id or @ids.has(other) }

  if @ids.find(id) is some(at) { _ = @ids.remove(at) }
}

// Puts a rabbit just before another, or else at the end.
pub fn Row.move(edit self, id: RabbitId, next: RabbitId?) {
  claim is_permutation(@ids, old @ids)

  from = @ids.find(id) else return
  _ = @ids.remove(from)
  @ids.insert(@ids.find_where(other => other == next) else @ids.size, id)
}

pub fn Plan.new() -> Plan { Plan { does: Row { ids: [] }, bucks: Row { ids: [] } } }

pub fn Plan.row(self, sex: Sex) -> edit Row {
  match sex {
    :doe => @does
    :buck => @bucks
  }
}

pub fn Plan.has(self, id: RabbitId) -> Bool { @does.ids.has(id) or @bucks.ids.has(id) }

pub fn Plan.vacancies(self, sex: Sex) -> Int { pair_count - @row(sex).ids.size }

pub fn Plan.is_full(self) -> Bool { @vacancies(:doe) == 0 and @vacancies(:buck) == 0 }

// Whether everyone in the plan lives in the shed, and is in the right row.
pub fn Plan.suits(self, herd: Book) -> Bool {
  claim result
    == (every id in @does.ids {
      herd.is_resident(id, herd.week) and herd.rabbits[id].sex == :doe
    }
      and every id in @bucks.ids {
        herd.is_resident(id, herd.week) and herd.rabbits[id].sex == :buck
      })

  @does.ids.all(id => is_available(herd, id, :doe))
    and @bucks.ids.all(id => is_available(herd, id, :buck))
}

fn is_available(herd: Book, id: RabbitId, sex: Sex) -> Bool {
  herd.is_resident(id, herd.week) and herd.rabbits[id].sex == sex
}

// Gives each empty hutch to the first of these rabbits that can have it.
pub fn Plan.fill(edit self, herd: Book, favorites: [RabbitId]) {
  claim @does.ids[..old @does.ids.size] == old @does.ids
    and @bucks.ids[..old @bucks.ids.size] == old @bucks.ids

  for id in favorites { _ = @row(herd.rabbits[id].sex).add(id) }
}

pub fn Plan.pairs(self) -> List<Pair> {
  count = min(@does.ids.size, @bucks.ids.size)
  List.filled_by(count, i => Pair { doe: @does.ids[i], buck: @bucks.ids[i] })
}
