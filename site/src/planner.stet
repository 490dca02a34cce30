// Choosing next week's pairs, and breeding them.
import extra/sortable
import widgets/dialog
import ./book { Book, Pair, RabbitId, Sex }
import ./kinship { Kinship }
import ./messages
import ./plan { Plan, Row }
import ./session
import ./undo
import ./words

// A buck at the stall is bought, and any other rabbit is kept. A second press lets it go.
pub view HutchButton(id: RabbitId) {
  live has_hutch = session.chosen.has(id)
  live is_for_sale = session.herd.is_for_sale(id, session.herd.week)

  <button
    class.primary={@has_hutch}
    aria-label="{caption(@is_for_sale, false)} {session.herd.rabbits[id].name}"
    aria-pressed={@has_hutch}
    on.click={
      if @has_hutch { session.play(:let_go(id)) } else if @is_for_sale { buy(id) } else { keep(id) }
    }
  >
    {caption(@is_for_sale, @has_hutch)}
  </button>
}

table caption(is_for_sale: Bool, has_hutch: Bool) -> Str {
  false | false => "Keep"
  false | true  => "Kept"
  true  | false => "Buy"
  true  | true  => "Bought"
}

fn keep(id: RabbitId) {
  rabbit = session.herd.rabbits[id]
  if session.chosen.has_room(rabbit.sex) {
    session.play(:keep(id))
  } else {
    messages.show(
      "You're keeping three {rabbit.sex.name}s already. Let one go to make room for {rabbit.name}."
    )
  }
}

fn buy(id: RabbitId) {
  name = session.herd.rabbits[id].name
  if session.chosen.bought(session.herd) is some(other) {
    messages.show(
      "You may have only one buck from a fair. Let {session.herd.rabbits[other].name} go to buy {name}."
    )
  } else if session.chosen.has_room(:buck) {
    session.play(:buy(id))
  } else {
    messages.show("There's no room for {name}. Let one of your three bucks go first.")
  }
}

action breed() {
  skip if running

  (agreed, seen) = (session.chosen, session.herd.bookmark())
  left = session.herd.readings_left()
  if left > 0
      and not await dialog.confirm(
        "Breed with {left.with_noun("measurement", "measurements")} unused?",
        detail: "Spare time doesn't carry over to next week.",
        accept: "Breed anyway",
        decline: "Keep measuring",
      ) {
    return
  }

  session.play_as_of(:breed(agreed), seen)
  Window.focus("masthead")
}

// An empty hutch is known by how many are to its left, which a drag doesn't change.
type Hutch = taken(RabbitId) | empty(Int)

fn hutches_of(row: Row) -> List<Hutch> {
  plan.columns().map(column => match row.hutches[column] {
    some(id) => Hutch.taken(id)
    none => Hutch.empty(row.hutches[..column].count(tenant => tenant is none))
  })
}

fn name_of(hutch: Hutch, herd: Book) -> Text {
  if hutch is :taken(id) { herd.rabbits[id].name } else { "an empty hutch" }
}

fn put_down(move: sortable.Move<Hutch>) {
  if move.id is :taken(id) { session.play(:put(id, move.to.index)) }
}

// A rabbit that's in hand is drawn where it would land.
fn as_drawn(take row: Row, in_hand: sortable.Move<Hutch>?) -> Row {
  if in_hand is some(move) and move.id is :taken(id) { row.move(id, move.to.index) }
  row
}

helper movable_row(row: Row) {
  pub live board = sortable.board(
    [hutches_of(row)],
    hutch => hutch,
    hutch => name_of(hutch, session.herd),
    flow: :across,
    on.move: put_down(value),
  )

  pub live drawn = as_drawn(row, @board.planned)
}

pub view Planner() {
  live ties = Kinship(session.herd.rabbits)
  live does = movable_row(session.chosen.does)
  live bucks = movable_row(session.chosen.bucks)
  live shown = Plan { does: @does.drawn, bucks: @bucks.drawn }

  <section class="planner paper" aria-label="Next week's pairs">
    <div class="pairs">
      <HutchRow sex={:doe} board={@does.board}/>
      <HutchRow sex={:buck} board={@bucks.board}/>
      <div class="thirds">
        for column in plan.columns() {
          pair = @shown.pair(column) else continue
          <Outlook pair={pair} ties={@ties} style.grid-column="{column + 1}"/>
        }
        if @shown.pairs().is_empty() {
          <small class="hint">
            "Each doe is paired with the buck below her. Drag to change partners."
          </small>
        }
      </div>
    </div>
    <div class="actions">
      <button disabled={session.chosen.is_full()} on.click={session.play(:fill_from_book)}>
        "Fill from the book"
      </button>
      if session.event_ahead is some(ahead) {
        <small id="final" class="final">{undo.warning(ahead)}</small>
      }
      <button
        class="primary"
        aria-describedby={if session.event_ahead is none { none } else { "final" }}
        disabled={not @shown.is_full() or @shown != session.chosen}
        on.click={breed()}
      >
        "Breed generation {session.herd.week}"
      </button>
      <small>"The rest go to pet homes."</small>
    </div>
  </section>
}

view HutchRow(sex: Sex, board: sortable.board<Hutch, Hutch>) {
  <div class="hutch-row" data-sex={sex.name}>
    <sortable.Column class="thirds" board={board} index={0} label="Next week's {sex.name}s">
      view row(hutch) {
        match hutch {
          :taken(id) => <Tenant id={id}/>
          // It moves aside for a rabbit, but can't be picked up.
          :empty(_) => <span class="vacancy" on.pointerdown={event.stop_propagation()}>
            "Keep a {sex.name} {words.sign(sex)}"
          </span>
        }
      }
    </sortable.Column>
  </div>
}

view Tenant(id: RabbitId) {
  live name = session.herd.rabbits[id].name

  <strong class="tenant">{@name}</strong>
  <button class="ghost let-go" aria-label="Let {@name} go" on.click={session.play(:let_go(id))}>
    "×"
  </button>
}

view Outlook(pair: Pair, ties: Kinship, ...small) {
  live midway = (session.estimates[pair.doe].best + session.estimates[pair.buck].best + 1) / 2
  live percent = ties.percent(pair.doe, pair.buck)

  <small class="outlook" ...>
    "kits near {@midway} mm"
    if @percent > 0 {
      <span
        tabindex="0"
        data-tip="The closer the kin, the less variety their line has to choose from."
      >
        ", {@percent}% kin"
      </span>
    }
  </small>
}
