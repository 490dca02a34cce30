// Who is born, and what the book is to say of them. This is all settled before any genes are, in a
// file that can't ask about them, so a name, a coat or a place in the litter can't give them away.
import random { Rng }
import ./book { Birth, Coat, Fair, Pair, Rabbit, RabbitId, Sex }
import ./names
import ./nature { Luck }
import ./plan
import ./streams

pub data Arrival { entry: Rabbit, luck: Luck }

// The breeder starts with three pairs, each with a litter already in the nest.
pub fn at_start(seed: u32) -> List<Arrival> {
  var rng = streams.luck(seed, :litters(1))
  var founders = List<Arrival>()
  for i, name in names.founders {
    entry = Rabbit {
      name,
      sex: if i % 2 == 0 { :doe } else { :buck },
      coat: Coat.all[i],
      birth: none,
    }

    founders.push(Arrival { entry, luck: nature.founders_luck(edit rng) })
  }

  pairs = List.filled_by(plan.pair_count, i => Pair { doe: 2 * i, buck: 2 * i + 1 })
  founders + litters(seed, 1, founders.map(founder => founder.entry), pairs, edit rng)
}

pub fn in_week(seed: u32, week: Int, elders: [Rabbit], pairs: [Pair]) -> List<Arrival> {
  var rng = streams.luck(seed, :litters(week))
  litters(seed, week, elders, pairs, edit rng)
}

// Every family at a fair, each numbered from 0: the mother, the father and then their litter. Only
// the two that come to the stall get names of their own.
pub fn at_fair(seed: u32, fair: Fair) -> List<List<Arrival>> {
  claim every family in result { family.size == 6 }

  var rng = streams.luck(seed, :families(fair))
  List.filled_by(fair.families, _ => {
    var parents = List<Arrival>()
    for sex in Sex.all {
      entry = Rabbit { name: "", sex, coat: Coat.all[rng.below(Coat.all.size)], birth: none }
      parents.push(Arrival { entry, luck: nature.founders_luck(edit rng) })
    }

    elders = parents.map(parent => parent.entry)
    parents + litters(seed, fair.week, elders, [Pair { doe: 0, buck: 1 }], edit rng)
  })
}

// One of those families as the book enters it, from `first` on. `pen` is 0 or 1, for its side of
// the stall.
pub fn at_stall(
  seed: u32,
  fair: Fair,
  pen: Int,
  family: [Arrival],
  buck: RabbitId,
  first: RabbitId,
) -> List<Arrival> {
  claim result.size == family.size
  claim every id, arrival in result {
    arrival.entry.fair == fair and arrival.entry.is_offered == (id == buck)
  }

  theme = names.sellers[(Int(seed) + 2 * Int(fair) + pen) % names.sellers.size]
  parents = Pair { doe: first, buck: first + 1 }
  List.filled_by(family.size, id => {
    drawn = family[id]
    birth = drawn.entry.birth.map(born => Birth { ..born, parents })
    Arrival {
      ..drawn,
      entry: Rabbit { ..drawn.entry, name: theme[id], birth, fair, is_offered: id == buck },
    }
  })
}

fn litters(seed: u32, week: Int, elders: [Rabbit], pairs: [Pair], edit rng: Rng) -> List<Arrival> {
  claim result.size == 4 * pairs.size
  claim every i, kit in result { kit.entry.birth == Birth { week, parents: pairs[i / 4] } }
  claim every kit in result { kit.entry.fair is none }

  var kits = List<Arrival>()
  for shelf, parents in pairs {
    theme = names.litters[(Int(seed) + week * plan.pair_count + shelf) % names.litters.size]
    warmth = nature.nursery_warmth(edit rng)
    for i in 0..4 {
      sex: Sex = if i < 2 { :doe } else { :buck }
      luck = nature.kits_luck(warmth, edit rng)
      coat = coat_of_kit(elders, parents, edit rng)
      kits.push(Arrival {
        entry: Rabbit { name: theme[i], sex, coat, birth: Birth { week, parents } },
        luck,
      })
    }
  }

  kits
}

// One kit in three is a throwback, which keeps the shed colorful.
fn coat_of_kit(elders: [Rabbit], parents: Pair, edit rng: Rng) -> Coat {
  match rng.below(3) {
    0 => elders[parents.doe].coat
    1 => elders[parents.buck].coat
    else => Coat.all[rng.below(Coat.all.size)]
  }
}
