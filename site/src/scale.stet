// An axis in millimeters, which runs between round numbers.

pub data Scale { low: Int, high: Int } where low < high

pub fn covering(lengths: [Int]) -> Scale {
  claim every mm in lengths { result.low < mm < result.high }

  shortest = lengths.min() else 0
  longest = lengths.max() else 0
  Scale { low: (shortest - 1).floor_div(10) * 10, high: longest.floor_div(10) * 10 + 10 }
}

// How far along the axis a length is, from 0 to 100.
pub fn Scale.percent(self, mm: Int) -> F64 {
  (100.0 * F64(mm - @low) / F64(@high - @low)).round_to(1)
}

pub fn Scale.ticks(self) -> List<Int> {
  List.filled_by((@high - @low) / 10 + 1, i => @low + 10 * i)
}

// Evenly spaced ticks, few enough that their numbers don't run together.
pub fn Scale.numbered_ticks(self, most: Int) -> List<Int> {
  require most > 0

  ticks = @ticks()
  ticks.chunks(ticks.size.ceil_div(most)).map(group => group[0])
}

expect covering([135, 170]).numbered_ticks(6) == [130, 140, 150, 160, 170, 180]
expect covering([135, 170]).numbered_ticks(4) == [130, 150, 170]
expect covering([135, 170]).ticks() == [130, 140, 150, 160, 170, 180]
expect covering([135, 170]).percent(145) == 30.0
