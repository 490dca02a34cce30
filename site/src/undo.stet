// When a breeding can be undone, and what the player is told when it can't.
import ./book { Book }

// What a breeding can open, which makes it final at once.
pub type Event = fair | show

pub type Obstacle = just_undone | nothing_bred | opened(Event) | measured

// What stands in the way of going back a week, if anything does. `has_undone` is whether the player
// has gone back, and hasn't bred since.
pub fn obstacle(herd: Book, has_undone: Bool) -> Obstacle? {
  if has_undone { :just_undone } else { obstacle_in_book(herd) }
}

// Nobody chooses pairs again after seeing the genes, and no reading is ever taken out of the book,
// not even a seller's.
pub fn obstacle_in_book(herd: Book) -> Obstacle? {
  claim (result is none)
    == (2 <= herd.week <= 10 and every reading in herd.readings { reading.week != herd.week })

  if herd.week == 1 { return :nothing_bred }
  if herd.is_closed() { return :opened(:show) }
  first = try herd.readings.first_where(reading => reading.week == herd.week)
  if first.is_sellers { :opened(:fair) } else { :measured }
}

// What will open as soon as this week's pairs are bred.
pub fn event_ahead(week: Int, has_fairs: Bool) -> Event? {
  if week == book.weeks_in_season { return :show }
  if has_fairs and book.fair_in(week + 1) is not none { :fair } else { none }
}

pub table refusal(found: Obstacle) -> Text {
  :just_undone   => "You've just undone a breeding, and can go back only one week."
  :nothing_bred  => "You haven't bred yet, so there's nothing to undo."
  :opened(:show) => "The show has revealed every rabbit's genes, so it's too late to undo."
  :opened(:fair) => "It's too late to undo. This fair's readings are in the book for good."
  :measured      => "It's too late to undo. You've measured this week, and readings stay for good."
}

pub table warning(ahead: Event) -> Str {
  :fair => "This breeding can't be undone, since a fair comes next."
  :show => "This breeding can't be undone, since the show comes next."
}
