import widgets/dialog
import widgets/toasts
import widgets/tooltips
import ./book
import ./entry
import ./ledger { Ledger }
import ./planner { Planner }
import ./session
import ./shed { Shed }

view Page() {
  <main>
    <Masthead/>
    <div class="workbench">
      <div class="yard">
        <Shed/>
        <Planner/>
      </div>
      <Ledger/>
    </div>
    <entry.OpenEntry/>
    <dialog.ConfirmDialog/>
    <toasts.ToastList/>
    <tooltips.Tooltips/>
  </main>
}

view Masthead() {
  <header id="masthead" class="masthead" tabindex="-1">
    <hgroup>
      <h1>"The Longest Ears in Town"</h1>
      <p>"Measure a few rabbits, keep three pairs, and breed. The tape fibs, so ask the family."</p>
    </hgroup>
    <div class="calendar">
      <strong>"Week {session.herd.week} of {book.weeks_in_season}"</strong>
      <div class="weeks">
        for week in 1..=book.weeks_in_season {
          <span class.reached={week <= session.herd.week}></span>
        }
      </div>
    </div>
  </header>
}
