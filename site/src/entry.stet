// One rabbit's page in the herd book, which opens over the shed or the show.
import widgets/dialog
import ./book { Book, Bookmark, Fair, Rabbit, RabbitId }
import ./evidence { Testimony }
import ./marks { LabeledRange, LabeledRuler, TapeTag }
import ./plan { Plan }
import ./portrait { Portrait }
import ./scale { Scale }
import ./session
import ./words

var opened: (RabbitId, Bookmark)? = none

pub fn open(id: RabbitId) { @opened = (id, session.herd.bookmark()) }

// A name that opens its rabbit's page.
pub view Link(id: RabbitId, children: view()) {
  <button class="look-up plain" aria-haspopup="dialog" on.click={open(id)}>children()</button>
}

pub view OpenEntry() {
  if @opened is some((id, seen)) and session.herd.is_at(seen) { <Entry id={id}/> }
}

view Entry(id: RabbitId) {
  live rabbit = session.herd.rabbits[id]
  live found = session.estimates[id]
  live story = evidence.about(session.herd, id)
  live axis = scale.covering(@story.flat_map(step => [step.so_far.low, step.so_far.high]))

  <dialog.Dialog class="entry" aria-label="{@rabbit.name}'s page" on.close={@opened = none}>
    <div class="heading">
      <div class="likeness">
        <Portrait coat={@rabbit.coat} ear_mm={@found.best} hoped_mm={@found.high}/>
      </div>
      <div>
        <h2 tabindex="-1" autofocus>{words.title(@rabbit)}</h2>
        <p class="muted">{origin(@rabbit, session.herd.rabbits)}</p>
        if @rabbit.fair is some(fair) {
          <p class="muted">{at_fair(id, fair, session.herd, session.chosen)}</p>
        }
        if session.herd.week_left(id) is some(week) {
          <p class="muted">"Left in week {week}, for a pet home"</p>
        }
        <p>"Likely to pass on " <strong class="in-book">"{words.range(@found)} mm"</strong></p>
        if session.past is some(past) {
          truth = past.truths[id]
          <p>
            "Truly had " <strong class="in-truth">"{truth.inherited_mm} mm"</strong> " to pass on"
          </p>
          <p>"Nursery: {words.nursery(truth.nursery_mm)}"</p>
        }
      </div>
    </div>
    <h3>"How the book got there"</h3>
    <div class="story-scale"><LabeledRuler axis={@axis} most_numbers={7}/></div>
    <ol class="story">
      for testimony in @story { <Step testimony={testimony} axis={@axis}/> }
    </ol>
    <p class="footnote">
      "Each line adds its readings to those above it. Littermates shared a nursery, so the book "
      "gives the straw some of the credit for a whole litter of long ears."
    </p>
    <footer><button on.click={@opened = none}>"Close"</button></footer>
  </dialog.Dialog>
}

fn origin(rabbit: Rabbit, rabbits: [Rabbit]) -> Text {
  birth = rabbit.birth else {
    return if rabbit.fair is none {
      "One of your six founders"
    } else {
      "A seller's breeding {rabbit.sex.name}"
    }
  }

  (mother, father) = (rabbits[birth.parents.doe], rabbits[birth.parents.buck])
  if rabbit.fair is not none {
    return "Born to {mother.name} and {father.name}, in a seller's shed"
  }

  day = if birth.week > book.weeks_in_season { "on show day" } else { "in week {birth.week}" }
  generation = if birth.week == 1 {
    "the starting generation"
  } else {
    "generation {birth.week - 1}"
  }

  "Born to {mother.name} and {father.name} {day}, in {generation}"
}

fn at_fair(id: RabbitId, fair: Fair, herd: Book, chosen: Plan) -> Text {
  place = "the {fair.title} in week {fair.week}"
  if not herd.rabbits[id].is_offered { return "Shown at {place}" }
  if herd.was_bought(id) or chosen.has(id) { return "Bought at {place}" }
  if herd.is_for_sale(id, herd.week) { "For sale at {place}" } else { "Unsold at {place}" }
}

view Step(testimony: Testimony, axis: Scale) {
  <li class.silent={testimony.readings.is_empty()}>
    <strong>{testimony.witness.title}</strong>
    <LabeledRange found={testimony.so_far} axis={axis}/>
    <strong class="in-book">{testimony.so_far.best}</strong>
    <small class="heard">
      if testimony.witness == :others or testimony.readings.is_empty() {
        "{testimony.readings.size.with_noun("reading", "readings")}"
      } else {
        for i, reading in testimony.readings key i {
          <span>
            "{session.herd.rabbits[reading.rabbit].name} " <TapeTag reading={reading}/>
            if reading.is_sellers { " (seller's)" }
          </span>
        }
      }
    </small>
  </li>
}
