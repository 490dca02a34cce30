import widgets/dialog
import widgets/tooltips
import ./book
import ./charts { FamilyTree }
import ./entry
import ./help { HelpButton }
import ./ledger { Ledger, MarginNote }
import ./messages { Messages }
import ./planner { Planner }
import ./session
import ./shed { Shed }
import ./show { Show }
import ./stall { Stall }
import ./undo

// A herd book is thrown away only once the player has said so.
claim before session.start_over(_) { dialog.confirm("Start a new season?") returned true }

// The only other way to write to the save is a move, which is proved to lose no reading.
claim never uses Storage.set except [session.start_over, session.play_as_of]

view Page() {
  <main>
    <Masthead/>
    if session.is_save_unreadable {
      <p class="alert warning" role="alert">
        "Your saved season can't be read. It may be damaged, or from a newer version of the game. "
        "It's been left as it is, and only “New season” will replace it."
      </p>
    } else if session.past is some(past) {
      <Show past={past}/>
    } else {
      <Workbench/>
    }
    <entry.OpenEntry/>
    <dialog.ConfirmDialog/>
    <Messages/>
    <tooltips.Tooltips popup_class="tip"/>
  </main>
}

view Workbench() {
  <div class="workbench">
    <div class="yard">
      <Stall/>
      <Shed/>
      <div class="dock">
        <MarginNote is_above_pairs={true}/>
        <Planner/>
      </div>
    </div>
    <Ledger/>
    <FamilyTree
      class="below"
      herd={session.herd}
      lengths={session.estimates.map(found => found.best)}
      just_bought={session.chosen.bought(session.herd)}
      caption="Each rabbit is drawn at the book's latest guess, in mm, so a kit's reading can move its grandmother."
    />
  </div>
}

view Masthead() {
  <header id="masthead" class="masthead" tabindex="-1">
    <hgroup>
      <h1>"The Longest Ears in Town"</h1>
      <p>"Measure a few rabbits, keep three pairs, and breed. The tape fibs, so ask the family."</p>
    </hgroup>
    if not session.is_save_unreadable {
      <Calendar/>
      <UndoButton/>
    }
    <HelpButton/>
    <button class="ghost" on.click={ask_to_start_over()}>"New season"</button>
  </header>
}

view Calendar() {
  <div class="calendar">
    <strong>
      if session.herd.is_closed() {
        "Show day"
      } else {
        "Week {session.herd.week} of {book.weeks_in_season}"
      }
    </strong>
    <div class="weeks">
      for week in 1..=book.weeks_in_season {
        <span class.reached={week <= session.herd.week}></span>
      }
    </div>
  </div>
}

// It's never `disabled`, so that a tap or a key can still ask why it's grayed out.
view UndoButton() {
  live refusal = session.undo_obstacle.map(obstacle => undo.refusal(obstacle))

  <div class="undo">
    <button
      aria-disabled={@refusal is not none}
      data-tip={@refusal}
      on.click={if @refusal is some(reason) { messages.show(reason) } else { undo_breeding() }}
    >
      "Undo breeding"
    </button>
  </div>
}

fn undo_breeding() {
  if session.undo_breeding() {
    messages.show("You're back in week {session.herd.week}.")
  } else {
    messages.show("The herd book has changed in another tab, so nothing was undone.")
  }
}

action ask_to_start_over() {
  skip if running

  agreed = session.stake
  detail = "You'll get six new founders and a blank herd book. This season will be gone."
  if await dialog.confirm(
    "Start a new season?",
    detail,
    accept: "Start over",
    is_destructive: true,
  ) {
    if not session.start_over(agreed) {
      messages.show("The herd book has changed in another tab, so it's been kept.")
    }
  }
}
