// The readings taken at face value, with no thought of families.
import ./book { RabbitId, Reading }

pub fn readings_of(readings: [Reading], id: RabbitId) -> List<Reading> {
  claim every reading in readings { result.has(reading) == (reading.rabbit == id) }
  claim result.size == readings.count(reading => reading.rabbit == id)

  readings.filter(reading => reading.rabbit == id)
}

pub fn average(readings: [Reading], id: RabbitId) -> Int? {
  mean(readings_of(readings, id).map(reading => reading.mm))
}

// This is to the nearest millimeter.
pub fn mean(lengths: [Int]) -> Int? {
  if lengths.is_empty() { return none }
  (2 * lengths.sum() + lengths.size).floor_div(2 * lengths.size)
}

expect mean([]) is none
expect mean([150, 151]) == 151 and mean([150, 150, 151]) == 150
