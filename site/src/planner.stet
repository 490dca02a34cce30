// Choosing next week's pairs, and breeding them.
import extra/sortable { Sortable }
import widgets/dialog
import widgets/toasts
import ./book { Pair, RabbitId, Sex }
import ./kinship { Kinship }
import ./plan
import ./session
import ./words

pub view KeepButton(id: RabbitId) {
  live rabbit = session.herd.rabbits[id]
  live is_kept = session.chosen.has(id)

  fn toggle() {
    if @is_kept {
      session.play(:let_go(id))
    } else if session.chosen.has_room(@rabbit.sex) {
      session.play(:keep(id))
    } else {
      toasts.show(
        "You're keeping three {@rabbit.sex.name}s already. Let one go to make room for {@rabbit.name}."
      )
    }
  }

  <button
    class.primary={@is_kept}
    aria-label="Keep {@rabbit.name}"
    aria-pressed={@is_kept}
    on.click={toggle()}
  >
    if @is_kept { "Kept" } else { "Keep" }
  </button>
}

action breed() {
  skip if running

  (agreed, among) = (session.chosen, session.herd.rabbits)
  left = session.herd.readings_left()
  if left > 0
      and not await dialog.confirm(
        "Breed with {left.with_noun("measurement", "measurements")} unused?",
        detail: "Spare time doesn't carry over to next week.",
        accept: "Breed anyway",
        decline: "Keep measuring",
      ) {
    return
  }

  session.play_among(:breed(agreed), among)
  Window.focus("masthead")
}

pub view Planner() {
  live ties = Kinship(session.herd.rabbits)

  <section class="planner paper" aria-label="Next week's pairs">
    <div class="pairs">
      <HutchRow sex={:doe}/>
      <HutchRow sex={:buck}/>
      <div class="thirds">
        for column in plan.columns() {
          pair = session.chosen.pair(column) else continue
          <Outlook pair={pair} ties={@ties} style.grid-column="{column + 1}"/>
        }
        if session.chosen.pairs().is_empty() {
          <small class="hint">
            "Each doe is paired with the buck below her. Drag to change partners."
          </small>
        }
      </div>
    </div>
    <div class="actions">
      <button disabled={session.chosen.is_full()} on.click={session.play(:fill_from_book)}>
        "Fill from the book"
      </button>
      <button class="primary" disabled={not session.chosen.is_full()} on.click={breed()}>
        "Breed generation {session.herd.week}"
      </button>
      <small>"The rest go to pet homes."</small>
    </div>
  </section>
}

// An empty hutch is known by how many are to its left, which a drag doesn't change.
type Hutch = taken(RabbitId) | empty(Int)

view HutchRow(sex: Sex) {
  live tenants = session.chosen.row(sex).hutches
  live hutches: List<Hutch> = plan.columns().map(column => match @tenants[column] {
    some(id) => Hutch.taken(id)
    none => Hutch.empty(@tenants[..column].count(tenant => tenant is none))
  })

  <div class="hutch-row" data-sex={sex.name}>
    <Sortable
      class="thirds"
      items={@hutches}
      id={hutch => hutch}
      name={hutch => if hutch is :taken(id) {
        session.herd.rabbits[id].name
      } else {
        "an empty hutch"
      }}
      label="Next week's {sex.name}s"
      flow={:across}
      on.move={if value.id is :taken(id) { session.play(:put(id, value.to.index)) }}
    >
      view row(hutch) {
        match hutch {
          :taken(id) => <Tenant id={id}/>
          // It moves aside for a rabbit, but can't be picked up.
          :empty(_) => <span class="vacancy" on.pointerdown={event.stop_propagation()}>
            "Keep a {sex.name} {words.sign(sex)}"
          </span>
        }
      }
    </Sortable>
  </div>
}

view Tenant(id: RabbitId) {
  live name = session.herd.rabbits[id].name

  <strong class="tenant">{@name}</strong>
  <button class="ghost let-go" aria-label="Let {@name} go" on.click={session.play(:let_go(id))}>
    "×"
  </button>
}

view Outlook(pair: Pair, ties: Kinship, ...small) {
  live midway = (session.estimates[pair.doe].best + session.estimates[pair.buck].best + 1) / 2
  live percent = ties.percent(pair.doe, pair.buck)

  <small class="outlook" ...>
    "kits near {@midway} mm"
    if @percent > 0 {
      <span
        tabindex="0"
        data-tip="The closer the kin, the less variety their line has to choose from."
      >
        ", {@percent}% kin"
      </span>
    }
  </small>
}
