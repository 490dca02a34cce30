import widgets/dialog
import ./session

pub view HelpButton() {
  var is_open = false

  <button on.click={@is_open = true}>"How to play"</button>
  if @is_open {
    <dialog.Dialog class="help" aria-label="Instructions" on.close={@is_open = false}>
      <h2 tabindex="-1" autofocus>"Ten weeks until the show"</h2>
      <Instructions/>
      <footer><button class="primary" on.click={@is_open = false}>"Got it"</button></footer>
    </dialog.Dialog>
  }
}

view Instructions() {
  <p>
    "You and three neighbors start with the same rabbits. "
    "Whoever's tenth generation inherits the longest ears wins. Each week:"
  </p>
  <ol>
    <li><strong>"Measure"</strong> " up to six times. You may measure a rabbit again."</li>
    <li>
      <strong>"Keep"</strong> " three does and three bucks, young or old, for your six hutches."
    </li>
    <li><strong>"Breed"</strong> " them. Each pair has four kits."</li>
  </ol>
  <p>
    "Bred too soon? " <strong>"Undo breeding"</strong>
    ", at the top of the page, goes back one week, as long as the new week has no readings. "
    "So it's too late once you've measured, or if the new week has a fair. It's too late on show day too. "
    "A line by “Breed” warns you when a breeding will be final."
  </p>
  <h3>"The fairs"</h3>
  <p>
    "The village fair is in week 4, with 10 families, the county fair in week 6, with 40, and the "
    "national in week 8, with 160. Each offers two young bucks, unrelated to yours: the one with the "
    "longest reading, and the book's pick of the other families. Their sellers' readings go in your "
    "book, on lilac tape."
  </p>
  <p>
    "You may measure either buck, out of your six, and " <strong>"buy"</strong>
    " one for an empty buck's hutch. Until you breed, you can let him go and buy the other. "
    "“Fill from the book” never buys. Your neighbors are offered the same two."
  </p>
  if not session.has_fairs {
    <p><strong>"This season began before there were fairs, so it has none."</strong></p>
  }
  <h3>"Why the tape fibs"</h3>
  <p>
    "A reading is part genes, part warm nursery and part wriggle, and only the genes are passed on. "
    "A still rabbit's reading is off by about 8 mm, a fidget's (?) by 16, and a tantrum's (?!) by 30."
  </p>
  <h3>"What the book knows"</h3>
  <p>
    "Only your readings and the sellers', and who is related to whom. From those it gives a likely range for what each "
    "rabbit will pass on. Kits land around halfway between their parents."
  </p>
  <p>
    "The ears in the shed are sketched from the book too, with dots at the top of the range. "
    "Nobody sees the truth until the show."
  </p>
}
