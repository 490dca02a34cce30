import ./book { Reading }
import ./samples { book_of, reading, two_families }

fn sides(readings: [Reading]) -> List<(Int, Int, Int)> {
  in_week(book_of(two_families, readings), 1)
    .map(found => (Int(found.star.id), found.star_tape_mm, Int(found.pick.id)))
}

test "there's no dispute without readings, or when the book agrees with the tape" {
  expect sides([]).is_empty()
  expect sides([reading(4, 190), reading(6, 150)]).is_empty()
}

test "a wild reading is disputed, and only among rabbits of one sex" {
  expect sides([reading(4, 220, :wild), reading(6, 180), reading(7, 175)]) == [(4, 220, 6)]
}

test "the book may prefer a rabbit that was never measured" {
  expect sides([reading(4, 170, :wild), reading(7, 180)]) == [(4, 170, 2)]
}

test "a poor reading isn't disputed just because it's the only one" {
  expect sides([reading(4, 130)]).is_empty()
}

test "a tie on the tape or in the book isn't a dispute" {
  expect sides([reading(4, 180, :wild), reading(6, 180)]).is_empty()
  expect sides([reading(6, 150)]).is_empty()
}
