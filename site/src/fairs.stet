// Who comes to a fair, which two bucks it offers, and how the book enters their families. Like
// births.stet and the book's arithmetic, this file can't ask about genes.
import ./births { Arrival }
import ./book { Birth, Coat, Fair, Pair, Rabbit, RabbitId, Reading, Sex }
import ./estimate
import ./names
import ./nature
import ./streams

// One seller's rabbits, numbered as if they had a book to themselves. Each has one reading, in the
// same order.
pub data Family { rabbits: List<Rabbit>, readings: List<Reading> }

// A young buck, with what the seller's tape said and the book's best guess.
pub data Contender { family: Size, id: RabbitId, tape_mm: Int, book_mm: Int }

// Every family at a fair, each numbered from 0: the mother, the father and then their litter. Only
// the two that come to the stall get names of their own.
pub fn draw_families(seed: u32, fair: Fair) -> List<List<Arrival>> {
  claim every family in result { family.size == 6 }

  var rng = streams.luck(seed, :families(fair))
  List.filled_by(fair.families, _ => {
    var parents = List<Arrival>()
    for sex in Sex.all {
      entry = Rabbit { name: "", sex, coat: Coat.all[rng.below(Coat.all.size)], birth: none }
      parents.push(Arrival { entry, luck: nature.founders_luck(edit rng) })
    }

    elders = parents.map(parent => parent.entry)
    parents + births.litters(seed, fair.week, elders, [Pair { doe: 0, buck: 1 }], edit rng)
  })
}

// The buck with the longest reading, and then the book's favorite from the other families.
pub fn bucks_for_sale(families: [Family]) -> List<Contender> {
  (star, pick) = choose(young_bucks(families))
  [star, pick]
}

// The families are unrelated, so the book would say just the same if it held them all.
fn young_bucks(families: [Family]) -> List<Contender> {
  var bucks = List<Contender>()
  for place, family in families {
    estimates = estimate.from_readings(family.rabbits, family.readings)
    for id, rabbit in family.rabbits {
      if rabbit.sex == :doe or rabbit.birth is none { continue }
      bucks.push(Contender {
        family: place,
        id,
        tape_mm: family.readings[id].mm,
        book_mm: estimates[id].best,
      })
    }
  }

  bucks
}

fn choose(bucks: [Contender]) -> (Contender, Contender) {
  // Nobody has a longer reading than the first, and nobody drawn before him has one as long.
  claim any at, star in bucks {
    star == result.0 and every i, other in bucks {
      other.tape_mm < star.tape_mm or (other.tape_mm == star.tape_mm and i >= at)
    }
  }

  // The same goes for the second and the book's guess, among the other families.
  claim result.1.family != result.0.family
  claim any at, pick in bucks {
    pick == result.1 and every i, other in bucks {
      other.family == result.0.family
        or other.book_mm < pick.book_mm
        or (other.book_mm == pick.book_mm and i >= at)
    }
  }

  star = bucks.max_by(buck => buck.tape_mm) else panic("a fair had no bucks")
  others = bucks.filter(buck => buck.family != star.family)
  pick = others.max_by(buck => buck.book_mm) else panic("a fair had only one family")
  (star, pick)
}

// One of those families as the book enters it, from `first` on. `pen` is 0 or 1, for its side of
// the stall.
pub fn as_entered(
  seed: u32,
  fair: Fair,
  pen: Int,
  family: [Arrival],
  buck: RabbitId,
  first: RabbitId,
) -> List<Arrival> {
  claim result.size == family.size
  claim every id, arrival in result {
    arrival.entry.fair == fair and arrival.entry.is_offered == (id == buck)
  }

  theme = names.sellers[(Int(seed) + 2 * Int(fair) + pen) % names.sellers.size]
  parents = Pair { doe: first, buck: first + 1 }
  List.filled_by(family.size, id => {
    drawn = family[id]
    birth = drawn.entry.birth.map(born => Birth { ..born, parents })
    Arrival {
      ..drawn,
      entry: Rabbit { ..drawn.entry, name: theme[id], birth, fair, is_offered: id == buck },
    }
  })
}
