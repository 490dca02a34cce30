// The stall at a fair, where two bucks are for sale for a week.
import ./book { Book, Fair, RabbitId, Reading }
import ./entry
import ./marks { TapeTag }
import ./session
import ./shed { Resident }

pub view Stall() {
  bucks = session.herd.for_sale(session.herd.week)
  fair = session.herd.rabbits[bucks.first() else return].fair else return

  <section class="stall light" aria-label="The {fair.title}">
    <header class="awning"><h2>"The {fair.title}"</h2></header>
    <div class="booth">
      <p class="patter">
        <strong>"Two bucks for sale, this week only. You may buy one. "</strong>
        "Measuring either uses one of your six."
      </p>
      for pen, id in bucks key id { <Pen id={id} boast={boast(fair, pen)}/> }
    </div>
  </section>
}

// The book doesn't record whose pick a buck is. This goes by `sellers.stall_in` entering the tape's
// pick first, which puts him in pen 0.
fn boast(fair: Fair, pen: Int) -> Text {
  if pen == 0 {
    "The tape's pick of {fair.families} families"
  } else {
    "The book's pick of the other {fair.families - 1}"
  }
}

view Pen(id: RabbitId, boast: Str) {
  <div class="pen">
    <div class="crate"><Resident id={id}/></div>
    <div class="pedigree">
      <h3>{boast}</h3>
      <ul aria-label="{session.herd.rabbits[id].name}'s family">
        for (relation, reading) in family_record(session.herd, id) key reading.rabbit {
          <li>
            <span class="relation">"{relation} "</span>
            <entry.Link id={reading.rabbit}>{session.herd.rabbits[reading.rabbit].name}</entry.Link>
            " " <TapeTag reading={reading}/>
          </li>
        }
      </ul>
      <small>"As the seller measured them"</small>
    </div>
  </div>
}

// The seller's six readings, each with who it's of. The buck's own comes first.
fn family_record(herd: Book, buck: RabbitId) -> List<(Text, Reading)> {
  herd.readings
    .filter(reading => reading.is_sellers)
    .sorted_by(reading => reading.rabbit != buck)
    .filter_map(reading => relation_to(herd, buck, reading.rabbit).map(found => (found, reading)))
}

fn relation_to(herd: Book, buck: RabbitId, id: RabbitId) -> Text? {
  birth = try herd.rabbits[buck].birth
  if id == buck { return "Himself" }
  if id == birth.parents.doe { return "Mother" }
  if id == birth.parents.buck { return "Father" }
  if herd.rabbits[id].birth != birth { return none }
  if herd.rabbits[id].sex == :doe { "Sister" } else { "Brother" }
}
