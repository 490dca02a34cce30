// Every choice of the season, a week at a time, with the truth beside it.
import fields
import extra/data_table { column }
import widgets/tabs
import ./dispute { Dispute }
import ./entry
import ./hindsight { Choice, Hindsight, Winner }
import ./marks { LabeledRange, LabeledRuler, TapeTag }
import ./scale
import ./tape
import ./words

pub view Diary(past: Hindsight) {
  var week = 1
  live choices = past.choices(@week)
  live kept = @choices.filter(choice => choice.partner is not none)
  live left = @choices.filter(choice => choice.has_left())

  <section class="diary paper" aria-label="Your choices">
    <h2>"Every choice, beside the truth"</h2>
    <tabs.Tabs
      id="diary"
      aria-label="Weeks"
      items={hindsight.weeks()}
      selected={@week}
      on.select={@week = value}
    >
      view label(number) { "Week {number}" }
    </tabs.Tabs>
    <tabs.Panel id="diary">
      <p class="balance">
        "The six that you kept truly averaged {average_mm(@kept)} mm, "
        "and the {if @left.size == 12 { "twelve" } else { "thirteen" }} that left averaged {average_mm(@left)}."
      </p>
      for found in dispute.in_week(past.herd, @week) key found.sex {
        <Ruling past={past} found={found}/>
      }
      <ChoiceTable past={past} choices={@choices}/>
    </tabs.Panel>
    <p class="footnote">
      "The bar is the book's range at the time, and the red stroke is what the rabbit really had to pass on. "
      "A warm or drafty nursery changed its own ears, but not its kits'."
      if @choices.any(choice => choice.readings.any(reading => reading.is_sellers)) {
        " A lilac tag is a seller's reading."
      }
    </p>
  </section>
}

fn average_mm(group: [Choice]) -> Int {
  tape.mean(group.map(choice => choice.truth.inherited_mm)) else panic("a week had no choice")
}

table verdict(winner: Winner) -> Str {
  :book    => "The family was right."
  :tape    => "The tape was right."
  :neither => "A dead heat."
}

view Ruling(past: Hindsight, found: Dispute) {
  (star, pick) = (found.star.id, found.pick.id)

  <p class="ruling">
    <strong>"{verdict(past.winner(found))} "</strong>
    <entry.Link id={star}>{past.herd.rabbits[star].name}</entry.Link>
    " averaged {found.star_tape_mm} mm on the tape, and had {past.truths[star].inherited_mm} to pass on. "
    "The book preferred "
    <entry.Link id={pick}>{past.herd.rabbits[pick].name}</entry.Link>
    ", who had {past.truths[pick].inherited_mm}."
  </p>
}

data ChoiceRow { rank: Int, name: Text, fate: Text, truth: Int, best: Int, nursery: Int }

pub ChoiceRow is fields.Fields

// A partner's name follows this.
table fate(is_for_sale: Bool, is_bred: Bool) -> Str {
  false | false => "Pet home"
  false | true  => "Bred with "
  true  | false => "Not bought"
  true  | true  => "Bought, bred with "
}

fn row_for(past: Hindsight, choice: Choice, rank: Int) -> ChoiceRow {
  rabbits = past.herd.rabbits
  ChoiceRow {
    rank,
    name: words.title(rabbits[choice.id]),
    fate: "{fate(choice.is_for_sale, choice.partner is not none)}{choice.partner.map(partner => rabbits[partner].name) else ""}",
    truth: choice.truth.inherited_mm,
    best: choice.believed.best,
    nursery: choice.truth.nursery_mm,
  }
}

view ChoiceTable(past: Hindsight, choices: List<Choice>) {
  live axis = scale.covering(choices.flat_map(choice => [
    choice.believed.low,
    choice.believed.high,
    choice.truth.inherited_mm,
  ]))
  live rows = List.filled_by(choices.size, rank => row_for(past, choices[rank], rank))
  live columns = [
    column("name", "Rabbit"),
    column("fate", "Your choice"),
    column("truth", "Truth"),
    column("best", "Book"),
    column("range", "Likely range", cell_class: "stretch", has_data: false),
    column("readings", "Tape", has_data: false),
    column("nursery", "Nursery"),
  ]
  live table = data_table.table(@rows, row => row.name, @columns)

  <data_table.Table
    table={@table}
    label="The week's choices"
    cards={false}
    class="entries pin-first"
  >
    view header(index, heading) {
      if heading.field == "range" {
        <th scope="col" class="stretch">
          {heading.label} <LabeledRuler axis={@axis} most_numbers={7}/>
        </th>
      } else {
        <data_table.Header table={@table} index={index} column={heading}/>
      }
    }
    view cell(row, field) {
      choice = choices[row.rank]
      match field {
        "fate" => match choice.partner {
          some(partner) => <span class="kept">
            {fate(choice.is_for_sale, true)} <entry.Link id={partner}>
              {past.herd.rabbits[partner].name}
            </entry.Link>
          </span>
          none => <span class="muted">{row.fate}</span>
        }
        "truth" => <strong class="in-truth">{row.truth}</strong>
        "best" => <span class="in-book">{row.best}</span>
        "range" => <LabeledRange found={choice.believed} axis={@axis} true_mm={row.truth}/>
        "readings" => for i, reading in choice.readings key i {
          <TapeTag reading={reading} tabindex="0"/>
        }
        "nursery" => "{words.nursery(row.nursery)}"
        else => <entry.Link id={choice.id}>{row.name}</entry.Link>
      }
    }
  </data_table.Table>
}
