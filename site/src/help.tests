import test_tabs { open_tab, role }
import ./breed

test "the instructions quote the tape's real errors" with test_tabs {
  tab = open_tab("/")
  tab.click("How to play")
  expect tab.has_text(role(:dialog), "about {breed.tape_spread(:still).to_fixed(0)} mm")
  expect tab.has_text(role(:dialog), "(?) by {breed.tape_spread(:fidgety).to_fixed(0)},")
  expect tab.has_text(role(:dialog), "(?!) by {breed.tape_spread(:wild).to_fixed(0)}.")
  tab.click("Got it")
  expect tab.count(role(:dialog)) == 0
}
