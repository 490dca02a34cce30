// All of a season's luck comes from its seed. Each thing that's drawn has a stream to itself, so
// that no draw can change another, and measuring can't change even an unborn rabbit.
import random { Rng }
import ./book { Fair }

pub type Draw =
  | litters(week: Int)
  | families(Fair)
  | own_reading(taken_before: Int)
  | sellers_reading(Fair, taken_before: Int)

pub fn luck(seed: u32, draw: Draw) -> Rng { random.stream(seed, number(draw)) }

// Births have the even numbers, and readings the odd ones. A saved season relies on these. Stream 0
// is `random.new(seed)`, which the neighbors shuffle by.
fn number(draw: Draw) -> Int {
  match draw {
    :litters(week) => 2 * week
    :families(fair) => 2 * (100 + fair.week)
    :own_reading(taken_before) => 2 * taken_before + 1
    :sellers_reading(fair, taken_before) => 2 * (10_000 * fair.week + taken_before) + 1
  }
}

// A season has eleven weeks' litters, sixty of the breeder's readings, and six for each family at a
// fair.
spec fn is_in_season(draw: Draw) -> Bool {
  match draw {
    :litters(week) => 1 <= week <= 11
    :families(_) => true
    :own_reading(taken_before) => 0 <= taken_before < 60
    :sellers_reading(fair, taken_before) => 0 <= taken_before < 6 * fair.families
  }
}

pub proof fn no_two_draws_share_a_stream(one: Draw, other: Draw) {
  require is_in_season(one) and is_in_season(other)
  claim number(one) != 0 and (one == other or number(one) != number(other))
}
