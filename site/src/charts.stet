// Ear length over the generations. Positions are percentages, so that a chart can take any width
// without stretching its text.
import widgets/list_keys
import ./book { Book, RabbitId }
import ./entry
import ./judging { Exhibit }
import ./scale { Scale }

const generations: List<Text> = ["Start", "1", "2", "3", "4", "5", "6", "7", "8", "9", "10"]
const tree_columns: List<Text> = ["Founders"] + generations

// The fraction of a column's width that one generation's rabbits are spread across.
const generation_width = 0.75

// A bought buck stands just to their right, so that he moves and covers none of them.
const bought_offset = 0.42

data Spot { x: Text, y: Text, tip: Text }

// A tenth of a percent can be a whole pixel, which is all the room that the tree's dots have to
// spare.
fn across(column: F64, columns: [Text]) -> Text {
  "{(100.0 * (column + 0.5) / F64(columns.size)).round_to(2)}%"
}

fn height(mm: Int, axis: Scale) -> Text { "{(100.0 - axis.percent(mm)).round_to(1)}%" }

view Plot(label: Str, axis: Scale, columns: [Text], children: view()) {
  <div class="plot">
    <svg class="lengths">
      for mm in axis.ticks() {
        <text x="100%" dx="-6" y={height(mm, axis)} dy="4" text-anchor="end">{mm}</text>
      }
    </svg>
    <svg role="group" aria-label={label}>
      for mm in axis.ticks() {
        <line class="rule" x2="100%" y1={height(mm, axis)} y2={height(mm, axis)}/>
      }
      for i, title in columns key i {
        <text x={across(F64(i), columns)} y="100%" dy="18" text-anchor="middle">{title}</text>
      }
      children()
    </svg>
  </div>
}

// The focus among a run of dots. The Tab key stops at one of them, and the arrow keys go to the
// others.
helper dot_focus(prefix: HtmlName, count: Size) {
  var visited: Size = 0
  pub live tab_stop: Size = if @visited < count { @visited } else { 0 }

  pub fn id_of(index: Size) -> HtmlName { "{prefix}-{index}" }

  pub fn visit(index: Size) { @visited = index }

  pub fn move_from(index: Size, move: list_keys.Move) {
    next = list_keys.item_after(move, index, count, :stop, _ => true) else return
    Window.focus(id_of(next))
  }
}

view Dot(spot: Spot, index: Size, focus: dot_focus, ...circle) {
  <circle
    id={focus.id_of(index)}
    cx={spot.x}
    cy={spot.y}
    r="4"
    aria-label={spot.tip}
    data-tip={spot.tip}
    tabindex={if index == focus.tab_stop { 0 } else { -1 }}
    on.focus={focus.visit(index)}
    on.keydown={
      move = list_keys.move_for(event.key, :row) else return
      event.prevent_default()
      focus.move_from(index, move)
    }
    ...
  />
}

pub view Race(exhibits: List<Exhibit>) {
  live axis = scale.covering(exhibits.flat_map(entered => entered.progress))

  <section class="race paper">
    <h2>"Four ways to breed a rabbit"</h2>
    <ul class="legend">
      for entered in exhibits key entered.breeder() {
        <li data-breeder={entered.rival?.name else "player"}>{entered.breeder()}</li>
      }
    </ul>
    <Plot label="Each herd's true average, by generation" axis={@axis} columns={generations}>
      for entered in exhibits key entered.breeder() { <Trail entered={entered} axis={@axis}/> }
    </Plot>
    <p class="footnote">
      "Each generation's true average, in mm. Everyone began with the same rabbits. "
      "Luck can decide one season, but over many the book comes out ahead of the tape."
    </p>
  </section>
}

view Trail(entered: Exhibit, axis: Scale) {
  live spots = List.filled_by(generations.size, i => Spot {
    x: across(F64(i), generations),
    y: height(entered.progress[i], axis),
    tip: "{entered.breeder()}: {entered.progress[i]} mm",
  })

  live focus = dot_focus("trail-{entered.rival?.name else "player"}", @spots.size)

  <g class="trail" data-breeder={entered.rival?.name else "player"}>
    for i, spot in @spots key i {
      if i > 0 {
        <line x1={@spots[i - 1].x} y1={@spots[i - 1].y} x2={spot.x} y2={spot.y}/>
      }
    }
    for i, spot in @spots key i { <Dot spot={spot} index={i} focus={@focus} role="img"/> }
  </g>
}

// Each rabbit's place among the tree's columns, by id.
fn tree_places(herd: Book) -> List<F64> {
  herd.ids().map(id => {
    if herd.rabbits[id].fair is some(fair) { return F64(fair.week) + bought_offset }
    week = herd.rabbits[id].birth?.week else 0
    peers = herd.rabbits.map(rabbit => rabbit.fair is none and (rabbit.birth?.week else 0) == week)
    fraction =
      (F64(peers[..id].count(is_peer => is_peer)) + 0.5) / F64(peers.count(is_peer => is_peer))
    F64(week) + generation_width * (fraction - 0.5)
  })
}

// `lengths` says how high to draw each rabbit, and `caption` says what those lengths are.
// `just_bought` is a buck who has a hutch, but hasn't been bred yet.
pub view FamilyTree(
  herd: Book,
  lengths: List<Int>,
  caption: Str,
  just_bought: RabbitId? = none,
  ...section,
) {
  live members = herd.ids()
    .filter(id => herd.rabbits[id].fair is none or herd.was_bought(id) or just_bought == id)
  live axis = scale.covering(@members.map(id => lengths[id]))
  live places = tree_places(herd)
  live columns: List<Text> = tree_columns[..herd.week + 1]
  live spots = herd.ids().map(id => Spot {
    x: across(@places[id], @columns),
    y: height(lengths[id], @axis),
    tip: "{herd.rabbits[id].name}: {lengths[id]} mm"
      + (herd.rabbits[id].fair.map(fair => ", bought at the {fair.title}") else ""),
  })
  live has_bred = herd.ids().map(id => herd.rabbits.any(rabbit => rabbit.is_kit_of(id)))
  live focus = dot_focus("tree", @members.size)

  <section class="tree paper" ...>
    <h2>"The family tree"</h2>
    // A new key opens it at the newest generation again, however far back it had been scrolled.
    <div class="scroller" key={herd.week} style.--columns="{@columns.size}">
      <Plot label="Every rabbit, joined to its parents" axis={@axis} columns={@columns}>
        for column in 1..@columns.size {
          x = across(F64(column) - 0.5, @columns)
          <line class="rule" x1={x} x2={x} y2="100%"/>
        }
        for id, spot in @spots key id {
          parents = herd.rabbits[id].home_birth()?.parents else continue
          for parent in [parents.doe, parents.buck] {
            <line
              class="tie"
              class.bred={@has_bred[id]}
              x1={@spots[parent].x}
              y1={@spots[parent].y}
              x2={spot.x}
              y2={spot.y}
            />
          }
        }
        for i, id in @members key i {
          <Dot
            spot={@spots[id]}
            index={i}
            focus={@focus}
            class="member"
            class.bred={@has_bred[id]}
            class.bought={herd.rabbits[id].fair is not none}
            role="button"
            on.click={entry.open(id)}
            on.keydown={
              if event.key is "Enter" | " " {
                event.prevent_default()
                entry.open(id)
              }
            }
          />
        }
      </Plot>
    </div>
    <p class="axis-title">"Each column is a generation"</p>
    <p class="footnote">
      "{caption} The solid ones became parents. "
      if @members.any(id => herd.rabbits[id].fair is not none) {
        "A purple rosette is a buck that you bought. "
      }
      "Click any to open its page."
    </p>
  </section>
}
