// How ears really come about. The breeder sees none of this until the season is over.
import json { Json }
import random { Rng }
import ./book { Birth, Wriggle }
import ./breed

// A founder's 144 copies are each long or short at even odds, which comes to breed.gene_spread.
const gene_count = 72
const mm_per_long_copy = 2

// How many of a rabbit's two copies of a gene are the long kind.
type Gene = u8 where it <= 2
type Genes = List<Gene> where it.size == gene_count

pub type Body { genes: Genes, pub readonly nursery_mm: Int }

pub Body is Json

// Which of a parent's two copies of a gene is passed on.
type Toss = u8 where it <= 1
type Tosses = List<(Toss, Toss)> where it.size == gene_count

// All that chance adds to one rabbit. It can be drawn without knowing the parents, and no other
// file can look inside it.
pub type Luck { tosses: Tosses, nursery_mm: Int }

pub fn founders_luck(edit rng: Rng) -> Luck {
  tosses = toss_coins(edit rng)
  Luck { tosses, nursery_mm: nursery_warmth(edit rng) }
}

pub fn kits_luck(nursery_mm: Int, edit rng: Rng) -> Luck {
  Luck { tosses: toss_coins(edit rng), nursery_mm }
}

fn toss_coins(edit rng: Rng) -> Tosses {
  List.filled_by(gene_count, _ => (Toss(rng.below(2)), Toss(rng.below(2))))
}

// A rabbit with no birth on record is a founder. Any other has its parents among the elders.
pub fn grow(birth: Birth?, luck: Luck, elders: [Body]) -> Body {
  parents = birth?.parents else return founder(luck)
  kit_of(elders[parents.doe], elders[parents.buck], luck)
}

pub fn founder(luck: Luck) -> Body {
  Body { genes: luck.tosses.map(tosses => inherit(1, 1, tosses)), nursery_mm: luck.nursery_mm }
}

pub fn kit_of(mother: Body, father: Body, luck: Luck) -> Body {
  genes = List.filled_by(gene_count, i => inherit(mother.genes[i], father.genes[i], luck.tosses[i]))
  Body { genes, nursery_mm: luck.nursery_mm }
}

fn inherit(mothers: Gene, fathers: Gene, tosses: (Toss, Toss)) -> Gene {
  one_copy(mothers, tosses.0) + one_copy(fathers, tosses.1)
}

fn one_copy(gene: Gene, toss: Toss) -> u8 {
  if toss < gene { 1 } else { 0 }
}

// What a nursery adds to the ears of every kit in it. A drafty one takes something away.
pub fn nursery_warmth(edit rng: Rng) -> Int { scatter(breed.nursery_spread, edit rng) }

// The length that the genes alone would give. Only this part is passed on.
pub fn Body.inherited_mm(self) -> Int {
  breed.usual_ear_mm + mm_per_long_copy * (@genes.sum(gene => Int(gene)) - gene_count)
}

pub fn Body.ear_mm(self) -> Int { @inherited_mm() + @nursery_mm }

pub fn Body.measure(self, luck: Rng) -> (Int, Wriggle) {
  var rng = luck
  wriggle: Wriggle = match rng.below(4) {
    0 => :still
    1 | 2 => :fidgety
    else => :wild
  }

  // However badly the tape slips, it has no marks below the first.
  (max(1, @ear_mm() + scatter(breed.tape_spread(wriggle), edit rng)), wriggle)
}

// The tape has no favorites. With the same luck, any two rabbits wriggle alike, and it's out by
// just as much for both, unless that would take it below its first mark.
pub proof fn tape_is_fair(one: Body, other: Body, luck: Rng) {
  claim one.measure(luck).1 == other.measure(luck).1
  claim one.measure(luck).0 >= 1
  claim if one.measure(luck).0 > 1 {
    other.measure(luck).0 == max(1, other.ear_mm() + one.measure(luck).0 - one.ear_mm())
  }
}

fn scatter(spread: F64, edit rng: Rng) -> Int { (spread * rng.normal()).round().to_int_clamped() }
