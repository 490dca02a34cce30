import ./samples { book_of, reading, tangled_families }

fn amys(witness: Witness) -> List<Text> {
  ids = book_of(tangled_families).ids().filter(id => relation(tangled_families, 4, id) == witness)
  ids.map(id => tangled_families[id].name)
}

test "each relative is heard in the right group" {
  expect amys(:itself) == ["Amy"]
  expect amys(:parents) == ["Ada", "Abe"]
  expect amys(:siblings) == ["Art", "Ann", "Hal"]
  expect amys(:young) == ["Cora", "Cal"]
  expect relation(tangled_families, 0, 1) == :others
}

test "every reading is heard once, and the story ends at the book's estimate" (
  taken: List<(u8, u8)>,
  pick: u8,
) {
  readings = taken[..min(taken.size, 6)].map(((rabbit, mm)) => reading(rabbit % 12, mm))
  herd = book_of(tangled_families, readings)
  story = about(herd, pick % 12)
  expect story.sum(testimony => testimony.readings.size) == readings.size
  expect story[4].so_far == estimate.as_of(herd, 1)[pick % 12]
}
