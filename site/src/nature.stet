// How ears really come about. The breeder sees none of this until the season is over.
import json { Json }
import random { Rng }
import ./book { Wriggle }
import ./breed

// A founder's 144 copies are each long or short at even odds, which comes to breed.gene_spread.
const gene_count = 72
const mm_per_long_copy = 2

// How many of a rabbit's two copies of a gene are the long kind.
type Gene = u8 where it <= 2
type Genes = List<Gene> where it.size == gene_count

pub type Body { genes: Genes, pub readonly nursery_mm: Int }

pub Body is Json

pub fn founder(edit rng: Rng) -> Body {
  genes = List.filled_by(gene_count, _ => inherit(1, 1, edit rng))
  Body { genes, nursery_mm: nursery_warmth(edit rng) }
}

pub fn kit_of(mother: Body, father: Body, nursery_mm: Int, edit rng: Rng) -> Body {
  genes = List.filled_by(gene_count, i => inherit(mother.genes[i], father.genes[i], edit rng))
  Body { genes, nursery_mm }
}

fn inherit(mothers: Gene, fathers: Gene, edit rng: Rng) -> Gene {
  one_copy(mothers, edit rng) + one_copy(fathers, edit rng)
}

fn one_copy(gene: Gene, edit rng: Rng) -> u8 {
  if rng.below(2) < gene { 1 } else { 0 }
}

// What a nursery adds to the ears of every kit in it. A drafty one takes something away.
pub fn nursery_warmth(edit rng: Rng) -> Int { scatter(breed.nursery_spread, edit rng) }

// The length that the genes alone would give. Only this part is passed on.
pub fn Body.inherited_mm(self) -> Int {
  breed.usual_ear_mm + mm_per_long_copy * (@genes.sum(gene => Int(gene)) - gene_count)
}

pub fn Body.ear_mm(self) -> Int { @inherited_mm() + @nursery_mm }

pub fn Body.measure(self, luck: Rng) -> (Int, Wriggle) {
  var rng = luck
  wriggle: Wriggle = match rng.below(4) {
    0 => :still
    1 | 2 => :fidgety
    else => :wild
  }

  // However badly the tape slips, it has no marks below the first.
  (max(1, @ear_mm() + scatter(breed.tape_spread(wriggle), edit rng)), wriggle)
}

// The tape has no favorites. With the same luck, any two rabbits wriggle alike, and it's out by
// just as much for both, so long as it's on its marks.
pub proof fn tape_is_fair(one: Body, other: Body, luck: Rng) {
  claim one.measure(luck).1 == other.measure(luck).1
  claim if one.measure(luck).0 > 1 and other.measure(luck).0 > 1 {
    one.measure(luck).0 - one.ear_mm() == other.measure(luck).0 - other.ear_mm()
  }
}

fn scatter(spread: F64, edit rng: Rng) -> Int { (spread * rng.normal()).round().to_int_clamped() }
