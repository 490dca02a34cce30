// The town show, where each herd is judged by the true average of its tenth generation.
import ./book { Coat }
import ./game { Game }
import ./hindsight
import ./rivals { Rival }

// The player's is the one with no rival.
pub data Exhibit { rival: Rival?, coat: Coat, progress: List<Int> }

pub fn Exhibit.final_mm(self) -> Int { @progress[book.weeks_in_season] }

pub fn Exhibit.breeder(self) -> Text { @rival?.title else "You" }

// The best comes first. There are none until the season is over.
pub fn exhibits(season: Game) -> List<Exhibit> {
  own = exhibit(none, season) else return []
  others = Rival.all.filter_map(rival => exhibit(rival, rival.play(season.seed, season.has_fairs)))
  ([own] + others).sorted_by(entered => -entered.final_mm())
}

fn exhibit(rival: Rival?, season: Game) -> Exhibit? {
  past = try hindsight.of(season)
  champion = try past.herd.kits(past.herd.week).max_by(id => past.truths[id].inherited_mm)
  Exhibit { rival, coat: past.herd.rabbits[champion].coat, progress: past.progress() }
}

// Herds that are level share a place.
pub fn place(entered: Exhibit, all: [Exhibit]) -> Int {
  1 + all.count(other => other.final_mm() > entered.final_mm())
}

test "level herds share a place" {
  all = [190, 190, 170].map(mm => Exhibit {
    rival: none,
    coat: :fawn,
    progress: List.filled(11, mm),
  })

  expect all.map(entered => place(entered, all)) == [1, 1, 3]
}
