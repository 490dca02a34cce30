// The herd book, as it lies open beside the shed.
import fields
import extra/data_table { column }
import widgets/tabs
import ./book { RabbitId }
import ./dispute
import ./entry
import ./estimate
import ./log
import ./marks { RangeBar, Ruler, TapeTag }
import ./scale
import ./session
import ./tape
import ./words

table Chapter | title: Str {
  ranking     | "Ranking"
  readings    | "Every reading"
}

pub view Ledger() {
  var chapter = Chapter.ranking

  <section class="ledger paper" aria-label="The herd book">
    <h2>"The herd book"</h2>
    <MarginNote/>
    <tabs.Tabs
      id="chapters"
      aria-label="Chapters"
      items={Chapter.all}
      selected={@chapter}
      on.select={@chapter = value}
    >
      view label(tab) { {tab.title} }
    </tabs.Tabs>
    <tabs.Panel id="chapters">
      match @chapter {
        :ranking => <Ranking/>
        :readings => <ReadingLog empty="Nothing yet. Measure a rabbit, and it goes in the book for good."/>
      }
    </tabs.Panel>
  </section>
}

// It's drawn in the book and above the pairs, and the window's width decides which one shows.
pub view MarginNote(is_above_pairs: Bool = false) {
  live disputes = dispute.in_week(session.herd, session.herd.week)

  <p
    class="margin-note"
    class.above-pairs={is_above_pairs}
    class.disputed={not @disputes.is_empty()}
  >
    if @disputes.max_by(found => found.star_tape_mm) is some(found) {
      star = session.herd.rabbits[found.star.id].name
      pick = session.herd.rabbits[found.pick.id].name
      <strong>"Tape or family? "</strong>
      "No {found.sex.name} averages more than {star}'s {found.star_tape_mm} mm on the tape. "
      "But with kin and wriggles counted, the book expects {found.star.estimate.best} from {star}, "
      "and {found.pick.estimate.best} from {pick}."
    } else {
      "A reading of one rabbit is news about its whole family. "
      "Click any rabbit to see how the book weighs its relatives."
    }
  </p>
}

data RankedRow { id: RabbitId, name: Text, tape_mm: Int?, best: Int }

pub RankedRow is fields.Fields

view Ranking() {
  live standings = estimate.ranking(session.herd, session.herd.week)
  live axis =
    scale.covering(@standings.flat_map(standing => [standing.estimate.low, standing.estimate.high]))
  live rows = @standings.map(standing => RankedRow {
    id: standing.id,
    name: words.title(session.herd.rabbits[standing.id]),
    tape_mm: tape.average(session.herd.readings, standing.id),
    best: standing.estimate.best,
  })

  live columns = [
    column("name", "Rabbit"),
    column("tape_mm", "Tape"),
    column("best", "Book"),
    column("range", "Likely range, mm", cell_class: "stretch", has_data: false),
  ]
  live table = data_table.table(@rows, row => "{row.id}", @columns)

  <data_table.Table table={@table} label="Ranking" cards={false} class="entries">
    view header(index, heading) {
      if heading.field == "range" {
        <th scope="col" class="stretch">{heading.label} <Ruler axis={@axis} most_numbers={4}/></th>
      } else {
        <data_table.Header table={@table} index={index} column={heading}/>
      }
    }
    view cell(row, field) {
      match field {
        "name" => {
          is_kept = session.chosen.has(row.id)
          <button class="ranked plain" class.kept={is_kept} on.click={entry.open(row.id)}>
            {row.name}
          </button>
          if session.herd.is_for_sale(row.id, session.herd.week) {
            <small class="for-sale">
              if is_kept { "bought" } else { "for sale" }
            </small>
          }
        }
        "best" => <strong class="in-book">{row.best}</strong>
        "range" => {
          found = session.estimates[row.id]
          <RangeBar found={found} axis={@axis} data-tip="{words.range(found)} mm"/>
        }
        else => <span class="on-tape">{@table.cell_text(row, field)}</span>
      }
    }
  </data_table.Table>
  <p class="footnote">
    "Tape is the average of a rabbit's own readings. Book is the best guess at what it passes on. "
    "The truth is inside the bar about four times in five."
  </p>
}

pub view ReadingLog(empty: Str) {
  live columns = [
    column("week", "Week", sortable: false, width: 56),
    column("name", "Rabbit", width: 80),
    column("mm", "Tape", width: 60),
    column("remark", "Remarks", sortable: false, width: 130, cell_class: "wrap"),
  ]
  live table =
    data_table.table(log.lines(session.herd), row => "{row.position}", @columns, is_paged: false)

  <data_table.Table
    table={@table}
    label="Every reading"
    empty={empty}
    cards={false}
    class="entries log"
  >
    // The table would draw only the lines in view, and then a search of the page would miss some.
    view body() {
      if @table.positions.is_empty() { <data_table.NoRows table={@table} empty={empty}/> }
      for index, position in @table.positions key position {
        line = @table.row_at(position) else continue
        <data_table.TableRow table={@table} index={index} row={line}>
          view cell(row, field) {
            reading = session.herd.readings[row.position]
            match field {
              "name" => <entry.Link id={reading.rabbit}>{row.name}</entry.Link>
              "mm" => <TapeTag reading={reading}/>
              else => "{@table.cell_text(row, field)}"
            }
          }
        </data_table.TableRow>
      }
    }
  </data_table.Table>
  <p class="footnote">
    "Newest first, in ink. ? marks a fidget and ?! a tantrum, which the book trusts less."
  </p>
}
