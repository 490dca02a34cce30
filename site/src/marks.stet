// Small marks that mean the same wherever they appear.
import ./book { Reading }
import ./words

// A reading, on a scrap of yellow tape.
pub view TapeTag(reading: Reading) {
  <span
    class="tape-tag"
    data-wriggle={reading.wriggle.name}
    data-tip="Week {reading.week}: {words.remark(reading)}"
  >
    "{reading.mm}{words.squiggle(reading.wriggle)}"
  </span>
}
