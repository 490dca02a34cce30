// The six bucks that were for sale, with the truth beside what was said of them.
import fields
import extra/data_table { column }
import ./entry
import ./hindsight { Hindsight }
import ./marks { TapeTag }

data OfferRow { position: Int, fair: Text, name: Text, best: Int, truth: Int, fate: Text }

pub OfferRow is fields.Fields

pub view AtTheFairs(past: Hindsight) {
  live offers = past.offers()
  live rows = List.filled_by(@offers.size, position => {
    offer = @offers[position]
    rabbit = past.herd.rabbits[offer.id]
    OfferRow {
      position,
      fair: rabbit.fair?.name else panic("a buck was for sale at no fair"),
      name: rabbit.name,
      best: offer.believed.best,
      truth: offer.truth.inherited_mm,
      fate: if offer.partner is none { "No" } else { "Yes" },
    }
  })

  live columns = [
    column("fair", "Fair", sortable: false, cell_class: "fair"),
    column("name", "Buck", sortable: false),
    column("reading", "Seller", has_data: false),
    column("best", "Book", sortable: false),
    column("truth", "Truth", sortable: false),
    column("fate", "Bought", sortable: false),
  ]
  live table = data_table.table(@rows, row => row.name, @columns)

  if @offers.is_empty() { return }
  <section class="offers paper">
    <h2>"At the fairs"</h2>
    <data_table.Table table={@table} label="The bucks for sale" cards={false} class="entries">
      view cell(row, field) {
        offer = @offers[row.position]
        match field {
          "name" => <entry.Link id={offer.id}>{row.name}</entry.Link>
          "reading" => for i, reading in offer.readings key i {
            if reading.is_sellers { <TapeTag reading={reading} tabindex="0"/> }
          }
          "best" => <span class="in-book">{row.best}</span>
          "truth" => <strong class="in-truth">{row.truth}</strong>
          "fate" => <span class={if offer.partner is none { "muted" } else { "bought" }}>
            {row.fate}
          </span>
          else => "{@table.cell_text(row, field)}"
        }
      }
    </data_table.Table>
    <p class="footnote">
      "Each buck's reading from his seller, the book's guess when you chose, and what he really had "
      "to pass on, in mm. The longest of many readings is usually a lucky one."
    </p>
  </section>
}
