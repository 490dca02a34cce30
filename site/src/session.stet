// The season in progress, which is saved in the browser. Views can change it only through here.
// The page offers only moves that are allowed, so one is refused only if another tab got there
// first. The page then shows what that tab did.
import json { Json }
import storage
import ./book { RabbitId }
import ./estimate
import ./game { Game, Seed }
import ./hindsight
import ./judging
import ./plan { Plan, Row }

pub data Saved { season: Game, chosen: Plan } where chosen.suits(season.herd)

pub Saved is Json

var first_seed = new_seed()

live store = storage.slot("season", fresh(@first_seed))

pub live is_save_unreadable = @store.is_unreadable
pub live herd = @store.value.season.herd
pub live chosen = @store.value.chosen
pub live estimates = estimate.as_of(@herd, @herd.week)

// These have nothing in them until the season is over.
pub live past = hindsight.of(@store.value.season)
pub live exhibits = judging.exhibits(@store.value.season)

fn new_seed() -> Seed { Seed(Random.below(1_000_000_000)) }

fn fresh(seed: Seed) -> Saved { Saved { season: Game(seed), chosen: Plan() } }

pub fn start_over() { @store.set(fresh(new_seed())) }

pub fn measure(id: RabbitId) {
  _ = @store.change(saved => saved.season.measure(id)) catch game.Refusal(_) { return }
}

pub fn keep(id: RabbitId) { change_row(id, (edit row) => _ = row.add(id)) }
pub fn let_go(id: RabbitId) { change_row(id, (edit row) => row.remove(id)) }
pub fn move(id: RabbitId, next: RabbitId?) { change_row(id, (edit row) => row.move(id, next)) }

fn change_row(id: RabbitId, change: pure fn(edit Row)) {
  @store.change(saved => {
    newest = saved.season.herd
    if newest.is_resident(id, newest.week) { change(edit saved.chosen.row(newest.rabbits[id].sex)) }
  })
}

pub fn fill_from_book() {
  @store.change(saved => {
    newest = saved.season.herd
    saved.chosen.fill(newest, estimate.ranking(newest, newest.week).map(standing => standing.id))
  })
}

// Does nothing unless the plan is still the one that the player agreed to.
pub fn breed(agreed: Plan) {
  @store.change(saved => {
    if saved.chosen == agreed { saved.season.breed(replace(edit saved.chosen, Plan())) }
  })
}
