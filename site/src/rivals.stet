// The other breeders in town. Each starts from the player's founders and plays by the same rules.
import random { Rng }
import ./book { Book, RabbitId }
import ./estimate
import ./game { Game, Seed }
import ./plan { Plan }
import ./tape

pub table Rival | title: Str      | method: Str {
  bookworm      | "Mrs. Ledger"   | "keeps whoever the book ranks highest"
  showman       | "Major Tapsell" | "keeps whoever measured longest"
  dreamer       | "Little Dot"    | "keeps whoever looks cuddliest"
}

pub fn Rival.play(self, seed: Seed, has_fairs: Bool) -> Game {
  var season = Game(seed, has_fairs)
  var rng = random.new(seed)
  while not season.herd.is_closed() {
    @play_week(edit season, edit rng) catch _ { panic("a rival broke the rules") }
  }

  season
}

fn Rival.play_week(self, edit season: Game, edit rng: Rng) {
  kits = season.herd.kits(season.herd.week)
  hopefuls = @favorites(season.herd, edit rng).filter(id => kits.has(id))
  for id in hopefuls[..book.readings_a_week] { _ = season.measure(id) }

  var chosen = Plan()
  for id in @favorites(season.herd, edit rng) {
    if not chosen.buy(season.herd, id) { chosen.fill(season.herd, [id]) }
  }

  season.breed(chosen)
}

// Everyone in the shed or for sale, with this rival's first choice first.
fn Rival.favorites(self, herd: Book, edit rng: Rng) -> List<RabbitId> {
  var shuffled = herd.candidates(herd.week)
  rng.shuffle(edit shuffled)
  match self {
    :bookworm => estimate.ranking(herd, herd.week).map(standing => standing.id)
    :showman => longest_first(herd, shuffled)
    :dreamer => shuffled
  }
}

// A rabbit that hasn't been measured is taken to be like the rest of the shed, and not like the
// bucks for sale.
fn longest_first(herd: Book, ids: [RabbitId]) -> List<RabbitId> {
  shed = herd.residents(herd.week)
  usual = tape.mean(shed.filter_map(id => tape.average(herd.readings, id))) else return ids
  ids.sorted_by(id => -(tape.average(herd.readings, id) else usual))
}
