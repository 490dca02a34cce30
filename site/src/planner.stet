// Choosing next week's pairs, and breeding them.
import extra/sortable { Sortable }
import widgets/dialog
import widgets/toasts
import ./book { Pair, RabbitId, Sex }
import ./kinship { Kinship }
import ./plan
import ./session
import ./words

pub view KeepButton(id: RabbitId) {
  live rabbit = session.herd.rabbits[id]
  live is_kept = session.chosen.has(id)

  fn toggle() {
    if @is_kept {
      session.play(:let_go(id))
    } else if session.chosen.vacancies(@rabbit.sex) > 0 {
      session.play(:keep(id))
    } else {
      toasts.show(
        "You're keeping three {@rabbit.sex.name}s already. Let one go to make room for {@rabbit.name}."
      )
    }
  }

  <button
    class.primary={@is_kept}
    aria-label="Keep {@rabbit.name}"
    aria-pressed={@is_kept}
    on.click={toggle()}
  >
    if @is_kept { "Kept" } else { "Keep" }
  </button>
}

action breed() {
  skip if running

  (agreed, among) = (session.chosen, session.herd.rabbits)
  left = session.herd.readings_left()
  if left > 0
      and not await dialog.confirm(
        "Breed with {left.with_noun("measurement", "measurements")} unused?",
        detail: "Spare time doesn't carry over to next week.",
        accept: "Breed anyway",
        decline: "Keep measuring",
      ) {
    return
  }

  session.play_among(:breed(agreed), among)
  Window.focus("masthead")
}

pub view Planner() {
  live ties = Kinship(session.herd.rabbits)

  <section class="planner paper" aria-label="Next week's pairs">
    <div class="pairs">
      <HutchRow sex={:doe}/>
      <HutchRow sex={:buck}/>
      <div class="thirds">
        for pair in session.chosen.pairs() key pair.doe { <Outlook pair={pair} ties={@ties}/> }
        if session.chosen.pairs().is_empty() {
          <small class="hint">
            "Each doe is paired with the buck below her. Drag to change partners."
          </small>
        }
      </div>
    </div>
    <div class="actions">
      <button disabled={session.chosen.is_full()} on.click={session.play(:fill_from_book)}>
        "Fill from the book"
      </button>
      <button class="primary" disabled={not session.chosen.is_full()} on.click={breed()}>
        "Breed generation {session.herd.week}"
      </button>
      <small>"The rest go to pet homes."</small>
    </div>
  </section>
}

view HutchRow(sex: Sex) {
  <div class="hutch-row" data-sex={sex.name}>
    <div class="thirds" aria-hidden="true">
      for _ in 0..plan.pair_count {
        <span class="vacancy">"Keep a {sex.name} {words.sign(sex)}"</span>
      }
    </div>
    <Sortable
      class="thirds"
      items={session.chosen.row(sex).ids}
      id={id => id}
      name={id => session.herd.rabbits[id].name}
      label="Next week's {sex.name}s"
      flow={:across}
      on.move={session.play(:put_before(value.id, value.before))}
    >
      view row(id) { <Tenant id={id}/> }
    </Sortable>
  </div>
}

view Tenant(id: RabbitId) {
  live name = session.herd.rabbits[id].name

  <strong class="tenant">{@name}</strong>
  <button class="ghost let-go" aria-label="Let {@name} go" on.click={session.play(:let_go(id))}>
    "×"
  </button>
}

view Outlook(pair: Pair, ties: Kinship) {
  live midway = (session.estimates[pair.doe].best + session.estimates[pair.buck].best + 1) / 2
  live percent = ties.percent(pair.doe, pair.buck)

  <small class="outlook">
    "kits near {@midway} mm"
    if @percent > 0 {
      <span
        tabindex="0"
        data-tip="The closer the kin, the less variety their line has to choose from."
      >
        ", {@percent}% kin"
      </span>
    }
  </small>
}
