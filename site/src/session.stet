// The season in progress, which is saved in the browser. Views can change it only through here.
import storage
import ./book { Book, Bookmark }
import ./estimate
import ./plan { Plan }
import ./save { Contents, Move, Saved, Stake }

var first_seed = new_seed()

// Older builds saved in :local. A season from there carries on, unless there's a newer save.
var older_text = if Storage.get(:unsent, "season") is none {
  Storage.get(:local, "season")
} else {
  none
}

// This is the only area that outlasts a killed browser.
live store = storage.slot(
  "season",
  stand_in(),
  from_text: save.from_text,
  to_text: save.to_text,
  area: :unsent,
)

pub live is_save_unreadable = @store.value is :unreadable(_)
pub live has_fairs = @store.value.saved()?.has_fairs() else true
pub live stake = @store.value.stake()

// These are empty while the save can't be read.
pub live herd = @store.value.saved()?.herd() else Book()
pub live chosen = @store.value.saved()?.chosen else Plan()
pub live estimates = estimate.as_of(@herd, @herd.week)
pub live undo_obstacle = @store.value.saved()?.undo_obstacle()
pub live event_ahead = @store.value.saved()?.event_ahead()

// These have nothing in them until the season is over.
pub live past = @store.value.saved()?.past()
pub live exhibits = @store.value.saved()?.exhibits() else []

fn new_seed() -> u32 { u32(Random.below(1_000_000_000)) }

// The season that's played while nothing is saved.
fn stand_in() -> Contents {
  text = @older_text else return :readable(Saved(@first_seed))
  save.from_text(text)
}

// Returns false if another tab has changed what's saved since the player agreed to lose it.
pub fn start_over(agreed: Stake) -> Bool {
  seed = new_seed()
  @store.change(saved => saved.start_over(agreed, seed))
}

// Returns whether the player is now back in last week. That isn't quite whether this move was made,
// since another tab's undo may have got there first, and then the player is back all the same.
pub fn undo_breeding() -> Bool {
  last_week = @herd.week - 1
  play(:undo_breeding)
  @store.value.saved()?.is_back_in(last_week) else false
}

pub fn play(move: Move) { play_as_of(move, @herd.bookmark()) }

// Only "Breed" has to bring its own bookmark. It may ask a question first, and the page can follow
// another tab while that's open. Every other move is made as its button is pressed.
pub fn play_as_of(move: Move, seen: Bookmark) {
  claim never uses Saved.new except [stand_in]

  // The proofs are about `Saved.play`, so a new kind of move belongs there, and not in this
  // closure.
  @store.change(saved => saved.play(move, seen))
}
