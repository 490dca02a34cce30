// The lines of the "Every reading" chapter.
import fields
import ./book { Book }
import ./words

// `position` is the reading's place in the book.
pub data Line { position: Int, week: Int, name: Text, mm: Int, remark: Text }

pub Line is fields.Fields

// There's one for each reading, just as it was taken, and the newest comes first.
pub fn lines(herd: Book) -> List<Line> {
  claim result.size == herd.readings.size
  claim every position, reading in herd.readings {
    line = result[result.size - 1 - position]
    line.position == position
      and line.week == reading.week
      and line.mm == reading.mm
      and line.name == herd.rabbits[reading.rabbit].name
  }

  List
    .filled_by(herd.readings.size, position => {
      reading = herd.readings[position]
      name = herd.rabbits[reading.rabbit].name
      Line { position, week: reading.week, name, mm: reading.mm, remark: words.remark(reading) }
    })
    .reversed()
}
