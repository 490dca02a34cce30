// The season in progress, which is saved in the browser. Views can change it only through here.
import json { Json }
import storage
import ./book { RabbitId }
import ./estimate
import ./game { Game, Seed }
import ./plan { Plan }

pub data Saved { season: Game, chosen: Plan }

pub Saved is Json

var first_seed = new_seed()

live store = storage.slot("season", Saved { season: Game(@first_seed), chosen: Plan() })

pub live herd = @store.value.season.herd
pub live estimates = estimate.as_of(@herd, @herd.week)

fn new_seed() -> Seed { Seed(Random.below(1_000_000_000)) }

// A move is refused only if another tab got there first, and the page then shows what that did.
pub fn measure(id: RabbitId) {
  _ = @store.change(saved => saved.season.measure(id)) catch _ { return }
}
