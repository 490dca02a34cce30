// When a breeding can be undone.
import ./book { Book }

pub type Obstacle = just_undone | nothing_bred | show_day | fair_open | measured

// What stands in the way of going back a week, if anything does. Nobody chooses pairs again after
// seeing the genes, and no reading is ever taken out of the book, not even a seller's.
pub fn obstacle(herd: Book) -> Obstacle? {
  claim (result is none)
    == (2 <= herd.week <= 10 and every reading in herd.readings { reading.week != herd.week })

  if herd.week == 1 { return :nothing_bred }
  if herd.is_closed() { return :show_day }
  first = try herd.readings.first_where(reading => reading.week == herd.week)
  if first.is_sellers { :fair_open } else { :measured }
}

// What will stand in the way as soon as this week's pairs are bred.
pub fn obstacle_ahead(week: Int, has_fairs: Bool) -> Obstacle? {
  if week == book.weeks_in_season { return :show_day }
  if has_fairs and book.fair_in(week + 1) is not none { :fair_open } else { none }
}
