import test_tabs { css }
import ./rivals { Rival }
import ./samples { reading }
import ./visits { open_season, season_with }

with test_tabs

// A still 211 puts Brie at 186 and her parents at 168, on an axis from 140 to 190.
test "during the season, the tree draws the book's guesses and joins kits to their parents" {
  tab = open_season(season_with([reading(10, 211)]))
  expect tab.count(css(".member")) == 18 and tab.count(css(".member.bred")) == 6
  expect tab.attribute(css(`[data-tip="Brie: 186 mm"]`), "cy") == "8%"
  expect tab.attribute(css(`[data-tip="Brie: 186 mm"]`), "cx") == "11.9%"
  expect tab.attribute(css(`.bred[data-tip="Mabel: 168 mm"]`), "cx") == "3.8%"
  expect tab.count(css(`.tie[x2="11.9%"][y2="8%"][y1="44%"]`)) == 2
  expect tab.count(css(`.tie[x1="3.8%"]`)) == 4
}

test "at the show, the tree draws the truth" {
  tab = open_season(Rival.showman.play(30))
  expect tab.count(css(".member")) == 138

  // The axis runs from 120 to 200.
  expect tab.attribute(css(`.member:not(.bred)[data-tip="Tweed: 184 mm"]`), "cy") == "20%"
}

// The Major's averages were worked out from his saved season by a separate program.
test "each breeder's trail follows their own herd" {
  tab = open_season(Rival.dreamer.play(30))
  for i, mm in [151, 148, 156, 161, 162, 165, 165, 166, 168, 170, 175] {
    dot = css(`.trail[data-breeder="showman"] circle` + ":nth-of-type({i + 1})")
    expect tab.attribute(dot, "data-tip") == "Major Tapsell: {mm} mm"
  }

  level_with_170 = tab.attribute(css(".race text", text: "170"), "y")
  expect tab.attribute(css(`[data-tip="Major Tapsell: 170 mm"]`), "cy") == level_with_170
}
