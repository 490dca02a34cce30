// Who is born, and what the book is to say of them. This is all settled before any genes are, in a
// file that can't ask about them, so a name, a coat or a place in the litter can't give them away.
import random { Rng }
import ./book { Birth, Coat, Pair, Rabbit, Sex }
import ./names
import ./nature { Luck }
import ./streams

pub data Arrival { entry: Rabbit, luck: Luck }

// The breeder starts with three pairs, each with a litter already in the nest.
pub fn at_start(seed: u32) -> List<Arrival> {
  var rng = streams.luck(seed, :litters(1))
  var founders = List<Arrival>()
  for i, name in names.founders {
    entry = Rabbit {
      name,
      sex: if i % 2 == 0 { :doe } else { :buck },
      coat: Coat.all[i],
      birth: none,
    }

    founders.push(Arrival { entry, luck: nature.founders_luck(edit rng) })
  }

  pairs = List.filled_by(book.pair_count, i => Pair { doe: 2 * i, buck: 2 * i + 1 })
  founders + litters(seed, 1, founders.map(founder => founder.entry), pairs, edit rng)
}

pub fn in_week(seed: u32, week: Int, elders: [Rabbit], pairs: [Pair]) -> List<Arrival> {
  var rng = streams.luck(seed, :litters(week))
  litters(seed, week, elders, pairs, edit rng)
}

pub fn litters(
  seed: u32,
  week: Int,
  elders: [Rabbit],
  pairs: [Pair],
  edit rng: Rng,
) -> List<Arrival> {
  claim result.size == 4 * pairs.size
  claim every i, kit in result { kit.entry.birth == Birth { week, parents: pairs[i / 4] } }
  claim every kit in result { kit.entry.fair is none }

  var kits = List<Arrival>()
  for shelf, parents in pairs {
    theme = names.litters[(Int(seed) + week * book.pair_count + shelf) % names.litters.size]
    warmth = nature.nursery_warmth(edit rng)
    for i in 0..book.kits_a_litter {
      sex: Sex = if i < book.kits_a_litter / 2 { :doe } else { :buck }
      luck = nature.kits_luck(warmth, edit rng)
      coat = coat_of_kit(elders, parents, edit rng)
      kits.push(Arrival {
        entry: Rabbit { name: theme[i], sex, coat, birth: Birth { week, parents } },
        luck,
      })
    }
  }

  kits
}

// One kit in three is a throwback, which keeps the shed colorful.
fn coat_of_kit(elders: [Rabbit], parents: Pair, edit rng: Rng) -> Coat {
  match rng.below(3) {
    0 => elders[parents.doe].coat
    1 => elders[parents.buck].coat
    else => Coat.all[rng.below(Coat.all.size)]
  }
}
