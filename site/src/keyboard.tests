// Whatever a mouse can find out by resting on something, the keyboard can find out too.
import test_tabs { BrowserTab, css, role, wait }
import ./rivals { Rival }
import ./visits { open_season }

with test_tabs

fn tips_after(tab: BrowserTab, key: Str) -> List<Text> {
  tab.press(key)
  wait(1s)
  tab.texts(role(:tooltip))
}

test "the keys can find what the last kit of the season was really like" {
  season = Rival.showman.play(30)
  truths = season.truths() else panic("the season isn't over")
  tab = open_season(season)
  tab.focus(css(`.tree [tabindex="0"]`))
  expect tips_after(tab, "end")
    == ["{season.herd.rabbits[137].name}: {truths[137].inherited_mm} mm"]
}
