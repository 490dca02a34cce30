// Whatever a mouse can find out by resting on something, the keyboard can find out too.
import test_tabs { BrowserTab, css, role, wait }
import ./seasons { after_buying, busy_season, majors_show, plainly_until }
import ./visits { open_season }

with test_tabs

fn tips_after(tab: BrowserTab, key: Str) -> List<Text> {
  tab.press(key)
  wait(1s)
  tab.texts(role(:tooltip))
}

test "the keys can find what the last kit of the season was really like" {
  season = majors_show()
  truths = season.truths() else panic("the season isn't over")
  tab = open_season(season)
  tab.focus(css(`.tree [tabindex="0"]`))
  expect tips_after(tab, "end")
    == ["{season.herd.rabbits[137].name}: {truths[137].inherited_mm} mm"]
}

// The Major's averages are those in charts.tests.
test "the arrows follow a breeder's trail, and Tab goes on to the next breeder's" {
  tab = open_season(majors_show())
  tab.focus(css(`.trail[data-breeder="showman"] [tabindex="0"]`))
  for mm in [148, 156, 161] {
    expect tips_after(tab, "right") == ["Major Tapsell: {mm} mm"]
  }

  expect tips_after(tab, "left") == ["Major Tapsell: 156 mm"]
  expect tips_after(tab, "tab") == ["Little Dot: 151 mm"]
}

test "Tab still stops at the tree when the rabbit that it last stopped at has gone" {
  tab = open_season(busy_season())
  tab.press_in(css(`.tree [tabindex="0"]`), "end")
  for button in ["New season", "Start over"] { tab.click(button) }
  expect tab.name_of(css(`.tree [tabindex="0"]`)) == "Agnes: 150 mm"
}

// A rabbit's page explains its range, the shed prints the ranking's, and the log has each reading.
const said_elsewhere = ".likely, .ledger .range-bar, :is(.shed, .stall, .log, .entry) .tape-tag"

test "on every screen, a tooltip can take the focus, unless the page says the same in words" {
  screen = each("show", "show with fairs", "stall", "ranking", "log", "rabbit", "help")
  tab = open_season(match screen {
    "show" => majors_show()
    "show with fairs" => plainly_until(11, after_buying())
    "stall" => plainly_until(4)
    else => busy_season()
  })

  if not screen.starts_with("show") { tab.click("Fill from the book") }
  if screen == "log" { tab.click(role(:tab, "Every reading")) }
  if screen == "rabbit" { tab.click("Look up Albert") }
  if screen == "help" { tab.click("How to play") }
  expect tab.count(css("[data-tip]:not([tabindex]):not(button)")) == tab.count(css(said_elsewhere))
}

test "Tab reaches the oldest name in a full log, and comes back to it from that rabbit's page" {
  set_time_limit(2m)
  herd = busy_season().herd
  tab = open_season(busy_season())
  tab.click(role(:tab, "Every reading"))
  tab.focus(css(".log th button", text: "Tape"))
  for _ in 0..60 { tab.press("tab") }
  for _ in 0..2 {
    tab.press("enter")
    expect tab.is_visible(role(:dialog, "{herd.rabbits[herd.readings[0].rabbit].name}'s page"))
    tab.press("escape")
  }
}
