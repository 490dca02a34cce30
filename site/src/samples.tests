// Small herds for the tests to share.
import ./book { Birth, Book, Pair, Rabbit, RabbitId, Reading, Sex, Wriggle }

pub fn founder(name: Str, sex: Sex) -> Rabbit { Rabbit { name, sex, coat: :fawn, birth: none } }

pub fn kit(name: Str, sex: Sex, doe: RabbitId, buck: RabbitId, week: Int = 1) -> Rabbit {
  Rabbit { name, sex, coat: :fawn, birth: Birth { week, parents: Pair { doe, buck } } }
}

pub fn reading(rabbit: RabbitId, mm: Int, wriggle: Wriggle = :still) -> Reading {
  Reading { rabbit, week: 1, mm, wriggle }
}

// Two unrelated families, in their first week.
pub const two_families: List<Rabbit> = [
  founder("Ada", :doe),
  founder("Abe", :buck),
  founder("Bea", :doe),
  founder("Ben", :buck),
  kit("Amy", :doe, 0, 1),
  kit("Art", :buck, 0, 1),
  kit("Bess", :doe, 2, 3),
  kit("Bob", :buck, 2, 3),
]

// The same, and then an outcross, a kit of brother and sister, a later full sister and a half
// brother.
pub const tangled_families: List<Rabbit> = two_families + [
  kit("Cora", :doe, 4, 7, week: 2),
  kit("Cal", :buck, 4, 5, week: 2),
  kit("Ann", :doe, 0, 1, week: 2),
  kit("Hal", :buck, 0, 3, week: 2),
]

pub fn book_of(rabbits: [Rabbit], readings: [Reading] = []) -> Book {
  var herd = Book()
  for rabbit in rabbits { herd.enter(rabbit) }
  for taken in readings { herd.record(taken) }
  herd
}

// The mother, the father, two daughters and two sons, as their seller read them.
pub type FamilyReadings = List<(Int, Wriggle)>

// In each of these, the first son is the one to look at.
pub const flashy_family: FamilyReadings = [
  (141, :still), (148, :fidgety), (139, :fidgety), (152, :still), (214, :wild), (144, :fidgety),
]

pub const steady_family: FamilyReadings = [
  (171, :still), (180, :fidgety), (178, :still), (169, :fidgety), (176, :still), (175, :fidgety),
]

// Week 4, when the first two families have been bred again. The rabbits from 12 on are the flashy
// family and the steady one, and 16 and 22 are for sale.
pub fn book_at_fair() -> Book {
  var herd = book_of(two_families)
  for _ in 1..4 { herd.turn_page() }
  for (name, sex, doe) in [
    ("Ava", Sex.doe, 0),
    ("Al", :buck, 0),
    ("Bo", :doe, 2),
    ("Bud", :buck, 2),
  ] {
    herd.enter(kit(name, sex, doe, doe + 1, week: 4))
  }

  for family in [flashy_family, steady_family] {
    mother = herd.rabbits.size
    for i, (mm, wriggle) in family {
      (name, sex) = ("Stranger {mother + i}", if i is 0 | 2 | 3 { Sex.doe } else { Sex.buck })
      entry = if i < 2 { founder(name, sex) } else { kit(name, sex, mother, mother + 1, week: 4) }
      herd.enter(Rabbit { ..entry, fair: :village, is_offered: i == 4 })
      herd.record(Reading { rabbit: mother + i, week: 4, mm, wriggle, is_sellers: true })
    }
  }

  herd
}
