// The moves on a saved season, without the page.

fn play_all(edit saved: Saved, moves: [Move]) {
  for move in moves { saved.play(move, saved.herd().bookmark()) }
}

fn fill_and_breed(edit saved: Saved) {
  play_all(edit saved, [:fill_from_book])
  play_all(edit saved, [:breed(copy saved.chosen)])
}

test "undoing goes back one week only, until the next breeding" {
  var saved = Saved(77)
  for _ in 1..=2 { fill_and_breed(edit saved) }
  for _ in 0..2 {
    play_all(edit saved, [:undo_breeding, :undo_breeding, :let_go(0), :keep(0), :undo_breeding])
    expect saved.herd().week == 2 and saved.undo_obstacle() == :just_undone
    fill_and_breed(edit saved)
    expect saved.herd().week == 3 and saved.undo_obstacle() is none
  }
}

type Step = measure(u8) | keep(u8) | swap_buck(u8) | put(u8, Column) | breed | breed_and_undo | undo

fn take_step(edit saved: Saved, step: Step) {
  at_hand = saved.herd().candidates(saved.herd().week).reversed()
  match step {
    :measure(pick) => play_all(edit saved, [:measure(at_hand[pick % at_hand.size])])
    :keep(pick) => play_all(edit saved, [:keep(at_hand[pick % at_hand.size])])
    :swap_buck(pick) => {
      if saved.chosen.bucks.hutches[pick % 3] is some(id) { play_all(edit saved, [:let_go(id)]) }
      play_all(edit saved, [:buy(at_hand[pick % 2])])
    }
    :put(pick, column) => play_all(edit saved, [:put(at_hand[pick % at_hand.size], column)])
    :breed | :breed_and_undo => if not saved.herd().is_closed() { fill_and_breed(edit saved) }
    :undo => play_all(edit saved, [:undo_breeding])
  }
}

// The model keeps a copy of the season as it's bred, and drops it at the first reading or the show.
test "whatever is played, undoing is the same as going back to a copy" (steps: List<Step>) {
  set_time_limit(2m)
  var saved = Saved(77), as_bred: Saved? = none
  for step in steps.flat_map(step => if step == :breed_and_undo { [step, :undo] } else { [step] }) {
    is_breeding = step is :breed | :breed_and_undo
    if is_breeding { play_all(edit saved, [:fill_from_book]) }
    before = copy saved
    take_step(edit saved, step)
    if step == :undo {
      expected = as_bred.take() else before
      expect saved.season == expected.season and saved.chosen == expected.chosen
    }

    expect saved.herd().readings[..before.herd().readings.size] == before.herd().readings
    if is_breeding { as_bred = before }
    if saved.herd().readings != before.herd().readings or saved.herd().is_closed() {
      as_bred = none
    }

    expect (saved.undo_obstacle() is none) == (as_bred is not none)
  }
}
