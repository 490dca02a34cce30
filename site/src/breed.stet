// What every breeder knows about these rabbits in general. Each spread is a standard deviation in
// millimeters.
import ./book { Wriggle }

pub const usual_ear_mm = 150
pub const gene_spread = 12.0
pub const nursery_spread = 6.0

pub table tape_spread(wriggle: Wriggle) -> F64 {
  :still   => 8.0
  :fidgety => 16.0
  :wild    => 30.0
}
