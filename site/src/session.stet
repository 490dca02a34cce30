// The season in progress, which is saved in the browser. Views can change it only through here.
import json
import storage
import ./book { Book, Rabbit }
import ./estimate
import ./save { Move, Saved }

var first_seed = new_seed()

// Older builds saved in :local. A season from there carries on, unless there's a newer save.
var older_text = if Storage.get(:unsent, "season") is none {
  Storage.get(:local, "season")
} else {
  none
}

live older_save = json.try_decode<Saved>(@older_text else "")

// This is the only area that outlasts a killed browser.
live store = storage.slot("season", stand_in(), area: :unsent)

pub live is_save_unreadable =
  @store.is_unreadable or (@store.found is none and @older_text is not none and @older_save is none)

pub live herd = @store.value.herd()
pub live chosen = @store.value.chosen
pub live estimates = estimate.as_of(@herd, @herd.week)

// These have nothing in them until the season is over.
pub live past = @store.value.past()
pub live exhibits = @store.value.exhibits()

fn new_seed() -> u32 { u32(Random.below(1_000_000_000)) }

// The season that's played while nothing is saved.
fn stand_in() -> Saved { @older_save else Saved(@first_seed) }

// Returns false if another tab has changed the book since the player agreed to lose it.
pub fn start_over(agreed: Book) -> Bool {
  seed = new_seed()
  @store.change(saved => saved.start_over(agreed, seed))
}

pub fn play(move: Move) { play_among(move, @herd.rabbits) }

// The proofs are about `Saved.play`, so a new kind of move belongs there, and not in this closure.
pub fn play_among(move: Move, among: List<Rabbit>) {
  claim never uses Saved.new except [stand_in]

  @store.change(saved => saved.play(move, among))
}
