import test_tabs { open_tab, role }
import ./book { Fair }
import ./breed
import ./game { Game }
import ./visits { open_save, open_season }

test "the instructions quote the tape's real errors" with test_tabs {
  tab = open_tab("/")
  tab.click("How to play")
  expect tab.has_text(role(:dialog), "about {breed.tape_spread(:still).to_fixed(0)} mm")
  expect tab.has_text(role(:dialog), "(?) by {breed.tape_spread(:fidgety).to_fixed(0)},")
  expect tab.has_text(role(:dialog), "(?!) by {breed.tape_spread(:wild).to_fixed(0)}.")
  tab.click("Got it")
  expect tab.count(role(:dialog)) == 0
}

test "the instructions give each fair's week and size, and say if this season has none"
    with test_tabs {
  has_fairs = each(true, false)
  tab = open_season(Game(77, has_fairs))
  tab.click("How to play")
  for fair in Fair.all {
    expect tab.has_text(role(:dialog), "in week {fair.week}, with {fair.families}")
  }

  expect tab.has_text(role(:dialog), "so it has none") == not has_fairs
}

test "the instructions don't say that a season has no fairs when it can't be read" with test_tabs {
  tab = open_save("nibbled")
  tab.click("How to play")
  expect tab.has_text(role(:dialog), "The fairs")
    and not tab.has_text(role(:dialog), "so it has none")
}

test "the instructions say how to undo a breeding, and when it's too late" with test_tabs {
  tab = open_tab("/")
  tab.click("How to play")
  expect tab.has_text(role(:dialog), "Undo breeding, at the top of the page, goes back one week")
  expect tab.has_text(role(:dialog), "once you've measured, or if the new week has a fair.")
}
