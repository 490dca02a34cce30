// The shed has a shelf for each family: the doe's hutch, the buck's hutch, and their nursery.
import ./book { Litter, RabbitId }
import ./entry
import ./marks { TapeTag }
import ./planner { HutchButton }
import ./portrait { Portrait }
import ./session
import ./tape
import ./words

const tags_shown = 3
const double_press_ms = 500.0

// Whose "Measure" was pressed last, and when.
var last_press: (RabbitId, F64)? = none

// A reading can't be taken back, so the rest of a double press takes none. This goes by the time of
// the press, since a slow phone may still be drawing the first reading when the second comes.
fn measure(id: RabbitId, pressed_ms: F64) {
  is_double = @last_press is some((last, ms)) and last == id and pressed_ms - ms < double_press_ms
  @last_press = (id, pressed_ms)
  if not is_double { session.play(:measure(id)) }
}

pub view Shed() {
  <section class="shed light" aria-label="The shed">
    <Roof/>
    for litter in session.herd.litters(session.herd.week) key litter.kits[0] {
      <Shelf litter={litter}/>
    }
  </section>
}

view Roof() {
  live left = session.herd.readings_left()

  <header class="roof">
    <p class="time-left">
      for i in 0..book.readings_a_week { <span class="scrap" class.used={i >= @left}></span> }
      <strong>"{@left.with_noun("measurement", "measurements")} left"</strong>
    </p>
    <p class="news" role="status">
      if session.herd.own_readings().last() is some(reading) and reading.week == session.herd.week {
        "{session.herd.rabbits[reading.rabbit].name} {words.remark(reading)}: {reading.mm} mm."
      } else {
        "Twelve new kits. Whose ears will you measure?"
      }
    </p>
  </header>
}

view Shelf(litter: Litter) {
  <div class="shelf">
    <div class="hutch"><Resident id={litter.parents.doe}/></div>
    <div class="hutch"><Resident id={litter.parents.buck}/></div>
    <div class="nursery">
      <span class="sign">"their kits"</span>
      for id in litter.kits { <Resident id={id}/> }
    </div>
  </div>
}

// A buck at the stall is drawn by this too.
pub view Resident(id: RabbitId) {
  live rabbit = session.herd.rabbits[id]
  live found = session.estimates[id]
  live readings = tape.readings_of(session.herd.readings, id)

  <article
    class="resident"
    class.kept={session.chosen.has(id)}
    aria-label="{@rabbit.name}, a {@rabbit.sex.name}"
  >
    // A new key starts the wriggle again at each reading.
    <button
      class="figure plain"
      aria-label="Look up {@rabbit.name}"
      on.click={entry.open(id)}
      key={@readings.size}
      data-wriggle={@readings.last()?.wriggle.name}
    >
      <Portrait coat={@rabbit.coat} ear_mm={@found.best} hoped_mm={@found.high}/>
    </button>
    <div class="tags">
      if @readings.size > tags_shown { <small>"+{@readings.size - tags_shown}"</small> }
      for i, reading in @readings key i {
        if i >= @readings.size - tags_shown { <TapeTag reading={reading}/> }
      }
    </div>
    <div class="label">
      <strong class="name">{words.title(@rabbit)}</strong>
      <span class="likely" data-tip="What {@rabbit.name} is likely to pass on">
        "{words.range(@found)} mm"
      </span>
      <div class="buttons">
        <button
          class="measure"
          aria-label="Measure {@rabbit.name}"
          disabled={session.herd.readings_left() == 0}
          on.click={measure(id, event.time_stamp)}
        >
          "Measure"
        </button>
        <HutchButton id={id}/>
      </div>
    </div>
  </article>
}
