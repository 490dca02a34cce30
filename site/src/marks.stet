// Small marks that mean the same wherever they appear.
import ./book { Reading }
import ./estimate { Estimate }
import ./scale { Scale }
import ./words

// A reading, on a scrap of yellow tape. A seller's tape is lilac.
pub view TapeTag(reading: Reading, ...span) {
  <span
    class="tape-tag"
    class.sellers={reading.is_sellers}
    data-wriggle={reading.wriggle.name}
    data-tip="Week {reading.week}: {words.remark(reading)}"
    ...
  >
    "{reading.mm}{words.squiggle(reading.wriggle)}"
  </span>
}

// A likely range, with a dot at the best guess, and a stroke at the truth once that's known.
pub view RangeBar(found: Estimate, axis: Scale, true_mm: Int? = none, ...svg) {
  <svg class="range-bar" role="img" aria-label="Likely {words.range(found)} mm" ...>
    for mm in axis.ticks() {
      <line class="tick" x1="{axis.percent(mm)}%" x2="{axis.percent(mm)}%" y2="100%"/>
    }
    <line
      class="band"
      x1="{axis.percent(found.low)}%"
      x2="{axis.percent(found.high)}%"
      y1="50%"
      y2="50%"
    />
    <circle class="guess" cx="{axis.percent(found.best)}%" cy="50%" r="4"/>
    if true_mm is some(mm) {
      <line class="truth" x1="{axis.percent(mm)}%" x2="{axis.percent(mm)}%" y1="10%" y2="90%"/>
    }
  </svg>
}

// The same, with its figures beside it.
pub view LabeledRange(found: Estimate, axis: Scale, true_mm: Int? = none) {
  <div class="labeled-range">
    <small aria-hidden="true">{words.range(found)}</small>
    <RangeBar found={found} axis={axis} true_mm={true_mm}/>
  </div>
}

// The numbers for the grid lines of the bars below it, which have to be just as wide.
pub view Ruler(axis: Scale, most_numbers: Int) {
  <svg class="ruler" role="img" aria-label="A scale from {axis.low} to {axis.high} mm">
    for mm in axis.numbered_ticks(most_numbers) {
      <text x="{axis.percent(mm)}%" y="10" text-anchor="middle">{mm}</text>
      <line x1="{axis.percent(mm)}%" x2="{axis.percent(mm)}%" y1="12" y2="100%"/>
    }
  </svg>
}

// The same, for bars that have their figures beside them.
pub view LabeledRuler(axis: Scale, most_numbers: Int) {
  <div class="labeled-ruler">
    <small>"mm"</small>
    <Ruler axis={axis} most_numbers={most_numbers}/>
  </div>
}
