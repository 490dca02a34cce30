// What's kept in the browser, and the moves that the page can make in it. The game is private here,
// so the rest of the page gets only the book until the season is over.
import json { Json }
import ./book { Book, Bookmark, RabbitId }
import ./estimate
import ./game { Game, Seed }
import ./hindsight { Hindsight }
import ./judging { Exhibit }
import ./plan { Column, Plan, Row }
import ./undo { Event, Obstacle }

pub type Move =
  | measure(RabbitId)
  | keep(RabbitId)
  | buy(RabbitId)
  | let_go(RabbitId)
  | put(RabbitId, Column)
  | fill_from_book
  | breed(agreed: Plan)
  | undo_breeding

pub type Saved {
  season: Game,
  pub readonly chosen: Plan,
  // Whether a breeding has been undone, with none since.
  has_undone: Bool = false,
} where chosen.suits(season.herd)
  // No move loses a reading, or changes an entry or a rabbit that stays.
  claim every method { book.keeps_readings(old @season.herd, @season.herd) }
  claim every method { follows(old self, self) }
  // No run of moves gets more than a week behind the furthest that's been reached.
  claim every method { furthest_week(self) >= furthest_week(old self) }

pub Saved is Json { is_saved = true }

// The only rabbits that ever go are the kits of a breeding that's undone, and never twice running.
spec fn follows(was: Saved, now: Saved) -> Bool {
  game.is_continuation(was.season, now.season)
    or (game.is_week_before(now.season, was.season) and now.has_undone and not was.has_undone)
}

spec fn furthest_week(saved: Saved) -> Int {
  saved.season.herd.week + if saved.has_undone { 1 } else { 0 }
}

pub fn Saved.new(seed: Seed) -> Saved { Saved { season: Game(seed), chosen: Plan() } }

pub fn Saved.herd(self) -> read Book { @season.herd }

pub fn Saved.has_fairs(self) -> Bool { @season.has_fairs }

pub fn Saved.undo_obstacle(self) -> Obstacle? {
  claim (result is none) == (not @has_undone and undo.obstacle_in_book(@season.herd) is none)

  undo.obstacle(@season.herd, @has_undone)
}

// What the player is warned of before breeding.
pub fn Saved.event_ahead(self) -> Event? { undo.event_ahead(@season.herd.week, @season.has_fairs) }

// Whether an undo has led back to this week, and nothing has been bred since.
pub fn Saved.is_back_in(self, week: Int) -> Bool { @has_undone and @season.herd.week == week }

pub fn Saved.past(self) -> Hindsight? {
  claim (result is none) == (@season.herd.week <= 10)

  hindsight.of(@season)
}

pub fn Saved.exhibits(self) -> List<Exhibit> {
  claim if @season.herd.week <= 10 { result.is_empty() }

  judging.exhibits(@season)
}

// The page offers only moves that are allowed, so one is refused only if another tab got there
// first. It then does nothing.
pub fn Saved.play(edit self, move: Move, seen: Bookmark) {
  spec is_up_to_date = seen == old @season.herd.bookmark()
  claim if not is_up_to_date { self == old self }
  claim if move is not (:measure(_) | :breed(_) | :undo_breeding) { @season == old @season }
  claim if move is not :undo_breeding { game.is_continuation(old @season, @season) }
  claim if move is :measure(id) and is_up_to_date {
    @chosen == old @chosen and @season == (old @season).after_measuring(id)
  }

  // Keeping, buying, letting go and filling never move another rabbit's hutch.
  claim if move is :keep(_) or move is :buy(_) or move is :fill_from_book {
    plan.moves_nobody(old @chosen, @chosen, none)
  }

  claim if move is :let_go(id) { plan.moves_nobody(old @chosen, @chosen, id) }

  // While his fair is on, a buck for sale gets a hutch only by "Buy".
  claim every id: RabbitId {
    herd = old @season.herd
    if herd.is_for_sale(id, herd.week) and @season.herd.week >= herd.week and @chosen.has(id) {
      old @chosen.has(id) or move == :buy(id)
    }
  }

  claim if move is :breed(agreed) {
    if agreed == old @chosen and is_up_to_date {
      @season == ((old @season).after_breeding(agreed) else old @season)
    } else {
      self == old self
    }
  }

  claim if move is :undo_breeding {
    if is_up_to_date and old @undo_obstacle() is none {
      game.is_week_before(@season, old @season) and @chosen == plan.last_bred(old @season.herd)
    } else {
      self == old self
    }
  }

  // Going back uses up the undo, breeding gives a new one, and no other move does either.
  claim @has_undone
    == if @season.herd.week == old @season.herd.week {
      old @has_undone
    } else {
      @season.herd.week < old @season.herd.week
    }

  // A move that fails isn't saved, so one may fail only if the game refuses to breed.
  claim if fails {
    move is :breed(agreed) and (old @season).after_breeding(agreed) is none
  }

  if not @season.herd.is_at(seen) { return }
  match move {
    :measure(id) => _ = @season.measure(id) catch game.Refusal(_) { return }
    :keep(id) => if not @season.herd.is_for_sale(id, @season.herd.week) {
      @change_row(id, (edit row) => _ = row.add(id))
    }
    :buy(id) => _ = @chosen.buy(@season.herd, id)
    :let_go(id) => @change_row(id, (edit row) => row.remove(id))
    :put(id, column) => @change_row(id, (edit row) => row.move(id, column))
    :fill_from_book => {
      standings = estimate.ranking(@season.herd, @season.herd.week)
      @chosen.fill(@season.herd, standings.map(standing => standing.id))
    }
    :breed(agreed) => if @chosen == agreed {
      @season.breed(replace(edit @chosen, Plan()))
      @has_undone = false
    }
    :undo_breeding => if @undo_obstacle() is none {
      @chosen = @season.undo_breeding()
      @has_undone = true
    }
  }
}

fn Saved.change_row(edit self, id: RabbitId, change: pure fn(edit Row)) {
  if @season.herd.is_candidate(id, @season.herd.week) {
    change(edit @chosen.row(@season.herd.rabbits[id].sex))
  }
}

// What the browser holds. Text that can't be read is held too, so that it's never taken for a
// first visit and saved over.
pub type Contents = readable(Saved) | unreadable(Text)

// A slot asks for this line, but reads and writes by `from_text` and `to_text`.
pub Contents is Json

// What a new season would throw away. Only this file can look inside.
pub type Stake { book: Book?, unread_text: Text? }

pub fn from_text(text: Str) -> Contents {
  claim if result is :unreadable(held) { held == text }

  if json.try_decode<Saved>(text) is some(saved) { :readable(saved) } else { :unreadable(text) }
}

pub fn to_text(contents: Contents) -> Text {
  claim if contents is :unreadable(text) { result == text }

  match contents {
    :readable(saved) => json.encode(saved)
    :unreadable(text) => text
  }
}

pub fn Contents.saved(self) -> read Saved? {
  :readable(saved) = self else return none
  saved
}

pub fn Contents.stake(self) -> Stake {
  match self {
    :readable(saved) => Stake { book: saved.season.herd, unread_text: none }
    :unreadable(text) => Stake { book: none, unread_text: text }
  }
}

// Only the very book, or the very text, that the player agreed to lose is thrown away.
pub fn Contents.start_over(edit self, agreed: Stake, seed: Seed) -> Bool {
  claim result == (old @stake() == agreed)
  claim if result and old self is :readable(saved) { agreed.book == saved.season.herd }
  claim if result and old self is :unreadable(text) { agreed.unread_text == text }
  claim if result { self == :readable(Saved(seed)) } else { self == old self }

  if @stake() != agreed { return false }
  self = :readable(Saved(seed))
  true
}

// No move replaces a season, whether or not it can be read.
pub fn Contents.play(edit self, move: Move, seen: Bookmark) {
  claim match old self {
    :readable(was) => self is :readable(now) and follows(was, now)
    :unreadable(text) => self == :unreadable(text)
  }

  claim if old self is :readable(was) { self == :readable(was.after_playing(move, seen)) }

  if edit self is :readable(saved) { saved.play(move, seen) }
}

// Only claims call this.
fn Saved.after_playing(self, move: Move, seen: Bookmark) -> Saved {
  var next = copy self
  next.play(move, seen) catch _ { return next }
  next
}

// Undoing gives back the very season and plan that were bred, whoever has been put in a hutch
// since. So it has the same measurements left and the same stall, and any pairs have the kits that
// they'd have had.
pub proof fn undoing_leaves_no_trace(start: Saved, later: Saved) {
  require later.undo_obstacle() is none
  claim if start.season.after_breeding(start.chosen) returns some(bred)
      and later.season == bred
      and later.after_playing(:undo_breeding, bred.herd.bookmark()) returns back {
    back.season == start.season and back.chosen == start.chosen
  }
}

// The player is warned just when a breeding couldn't be undone straight afterwards, and is given
// the reason that undoing would be.
pub proof fn warning_comes_true(start: Saved) {
  require every reading in start.season.herd.readings { reading.week <= start.season.herd.week }
  claim if start.season.after_breeding(start.chosen) returns some(_)
      and start.after_playing(:breed(start.chosen), start.season.herd.bookmark()) returns bred {
    bred.undo_obstacle() == start.event_ahead().map(event => Obstacle.opened(event))
  }
}
