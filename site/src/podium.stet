// The four herds on the show bench, drawn at last with their true ears.
import ./judging { Exhibit }
import ./portrait { Portrait }

table ordinal(place: Int) -> Str {
  1    => "1st"
  2    => "2nd"
  3    => "3rd"
  else => "4th"
}

table headline(place: Int) -> Str {
  1    => "The longest ears in town!"
  2    => "The second longest ears in town"
  3    => "A respectable third"
  else => "Highly commended for temperament"
}

pub view Podium(exhibits: List<Exhibit>) {
  own = exhibits.first_where(entered => entered.rival is none) else return

  <section class="tent light" aria-label="The town show">
    <Bunting/>
    <h2>{headline(judging.place(own, exhibits))}</h2>
    <p class="summary">
      "The judge can see what no tape can. In ten generations, your kits' inherited ear length went from "
      <strong>"{own.progress[0]} mm to {own.final_mm()} mm"</strong>
      "."
    </p>
    <ol class="bench">
      for entered in exhibits key entered.breeder() {
        <Stand entered={entered} place={judging.place(entered, exhibits)}/>
      }
    </ol>
  </section>
}

view Stand(entered: Exhibit, place: Int) {
  <li class.own={entered.rival is none}>
    <div class="champion"><Portrait coat={entered.coat} ear_mm={entered.final_mm()}/></div>
    <div class="plinth">
      <span class="rosette" data-place={place}>{ordinal(place)}</span>
      <strong class="breeder">{entered.breeder()}</strong>
      <span class="score">"{entered.final_mm()} mm"</span>
      <small>{entered.rival?.method else "did it your own way"}</small>
    </div>
  </li>
}

view Bunting() {
  <svg class="bunting" aria-hidden="true">
    <pattern id="flags" width="144" height="36" patternUnits="userSpaceOnUse">
      <path d="M 0 0 h 36 l -18 32 Z" fill="#bb3528"/>
      <path d="M 36 0 h 36 l -18 32 Z" fill="#f7cf45"/>
      <path d="M 72 0 h 36 l -18 32 Z" fill="#2c5a92"/>
      <path d="M 108 0 h 36 l -18 32 Z" fill="#2f6b4f"/>
    </pattern>
    <rect width="100%" height="36" fill="url(#flags)"/>
  </svg>
}
