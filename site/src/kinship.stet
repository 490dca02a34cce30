// How alike each two rabbits' genes should be, going by the pedigree alone.
import ./book { Rabbit, RabbitId }

// The table is symmetric, so each row stops at the diagonal.
pub type Kinship { rows: List<List<F64>> }

pub fn Kinship.new(rabbits: [Rabbit]) -> Kinship {
  var kinship = Kinship { rows: [] }
  for rabbit in rabbits { kinship.rows.push(kinship.next_row(rabbit)) }
  kinship
}

// This is 0 for strangers, a half for a parent or a sibling, and 1 for the rabbit itself.
// Inbreeding raises each of those.
pub fn Kinship.between(self, one: RabbitId, other: RabbitId) -> F64 {
  @rows[max(one, other)][min(one, other)]
}

// The same out of 100, where 100 would be two rabbits with the very same genes.
pub fn Kinship.percent(self, one: RabbitId, other: RabbitId) -> Int {
  most = (@between(one, one) * @between(other, other)).sqrt()
  (100.0 * @between(one, other) / most).round().to_int_clamped()
}

fn Kinship.next_row(self, rabbit: Rabbit) -> List<F64> {
  birth = rabbit.birth else return List.filled(@rows.size, 0.0) + [1.0]
  (doe, buck) = (birth.parents.doe, birth.parents.buck)
  to_elders =
    List.filled_by(@rows.size, elder => (@between(elder, doe) + @between(elder, buck)) / 2.0)
  to_elders + [1.0 + @between(doe, buck) / 2.0]
}
