// The end of the season, when everything is revealed.
import ./charts { FamilyTree, Race }
import ./diary { Diary }
import ./hindsight { Hindsight }
import ./ledger { ReadingLog }
import ./offers { AtTheFairs }
import ./podium { Podium }
import ./session
import ./words

pub view Show(past: Hindsight) {
  <div class="show">
    <Podium exhibits={session.exhibits}/>
    <div class="lessons">
      <TapeOrFamily past={past}/>
      <Coverage past={past}/>
      <WorstReading past={past}/>
      <BiggestRegret past={past}/>
    </div>
    <Diary past={past}/>
    <AtTheFairs past={past}/>
    <Race exhibits={session.exhibits}/>
    <FamilyTree
      class="revealed"
      herd={past.herd}
      lengths={past.truths.map(truth => truth.inherited_mm)}
      caption="Each rabbit is drawn at what it really had to pass on, in mm."
    />
    <section class="readings paper">
      <h2>"Every reading"</h2>
      <ReadingLog empty="No rabbit was measured this season."/>
    </section>
  </div>
}

view Lesson(title: Str, figure: Str, children: view()) {
  <section class="lesson paper" aria-label={title}>
    <h3>{title}</h3>
    <strong class="figure">{figure}</strong>
    <p>children()</p>
  </section>
}

view TapeOrFamily(past: Hindsight) {
  live winners = past.disputes().map(found => past.winner(found))
  live book_wins = @winners.count(winner => winner == :book)
  live tape_wins = @winners.count(winner => winner == :tape)

  <Lesson title="Tape or family?" figure="Book {@book_wins}, tape {@tape_wins}">
    if @winners.is_empty() {
      "The book never had to argue with a spectacular reading."
    } else {
      "The book argued with a spectacular reading {@winners.size.with_noun("time", "times")}. "
      "This is how often each named the better rabbit"
      ties = @winners.count(winner => winner == :neither)
      if ties > 0 { ", with {ties.with_noun("dead heat", "dead heats")}." } else { "." }
    }
  </Lesson>
}

view Coverage(past: Hindsight) {
  live choices = past.all_choices()
  live hits = @choices.count(choice => choice.believed.has(choice.truth.inherited_mm))

  <Lesson title="Was the book honest?" figure="{@hits} of {@choices.size}">
    "That many of its weekly ranges held the truth. It aims for four in five, but relatives tend to be misjudged together."
  </Lesson>
}

view WorstReading(past: Hindsight) {
  title = "Most embarrassing reading"

  if past.worst_reading() is some(reading) {
    <Lesson title={title} figure="{reading.mm} mm">
      "In week {reading.week}, {past.herd.rabbits[reading.rabbit].name} {words.remark(reading)}. "
      "Those ears were really {past.ear_mm(reading.rabbit)} mm long."
    </Lesson>
  } else {
    <Lesson title={title} figure="None">"You never took the tape out of its drawer."</Lesson>
  }
}

view BiggestRegret(past: Hindsight) {
  title = "The one that got away"

  if past.biggest_regret() is some(regret) {
    (lost, kept) = (regret.lost, regret.kept)
    <Lesson title={title} figure={past.herd.rabbits[lost.id].name}>
      "Left in week {lost.week} with {lost.truth.inherited_mm} mm to pass on, while you kept "
      "{past.herd.rabbits[kept.id].name}, who had {kept.truth.inherited_mm}."
    </Lesson>
  } else {
    <Lesson title={title} figure="Nobody">"You kept the best six every single week."</Lesson>
  }
}
