// Small herds for the tests to share.
import ./book { Birth, Book, Pair, Rabbit, RabbitId, Reading, Sex, Wriggle }

pub fn founder(name: Str, sex: Sex) -> Rabbit { Rabbit { name, sex, coat: :fawn, birth: none } }

pub fn kit(name: Str, sex: Sex, doe: RabbitId, buck: RabbitId, week: Int = 1) -> Rabbit {
  Rabbit { name, sex, coat: :fawn, birth: Birth { week, parents: Pair { doe, buck } } }
}

pub fn reading(rabbit: RabbitId, mm: Int, wriggle: Wriggle = :still) -> Reading {
  Reading { rabbit, week: 1, mm, wriggle }
}

// Two unrelated families, in their first week.
pub const two_families: List<Rabbit> = [
  founder("Ada", :doe),
  founder("Abe", :buck),
  founder("Bea", :doe),
  founder("Ben", :buck),
  kit("Amy", :doe, 0, 1),
  kit("Art", :buck, 0, 1),
  kit("Bess", :doe, 2, 3),
  kit("Bob", :buck, 2, 3),
]

// The same, and then an outcross, a kit of brother and sister, a later full sister and a half
// brother.
pub const tangled_families: List<Rabbit> = two_families + [
  kit("Cora", :doe, 4, 7, week: 2),
  kit("Cal", :buck, 4, 5, week: 2),
  kit("Ann", :doe, 0, 1, week: 2),
  kit("Hal", :buck, 0, 3, week: 2),
]

pub fn book_of(rabbits: [Rabbit], readings: [Reading] = []) -> Book {
  var herd = Book()
  for rabbit in rabbits { herd.enter(rabbit) }
  for taken in readings { herd.record(taken) }
  herd
}
