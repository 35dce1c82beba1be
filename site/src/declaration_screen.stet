// A member's yearly form. Each answer is saved as it's given.
import calls { Seen }
import icons { Icon }
import locale
import widgets/dialog
import ../../src/declarations
import ../../src/questions { Question }
import ./answer_parts { History, InterestHistory }
import ./layout { Shell }
import ./question_row { QuestionRow }

view DeclarationScreen() at "/declaration" in Shell {
  live declaration = await Server.declarations.mine()
  live asked = @declaration.questions

  // A row stays where it is once it's answered. If it moved, a double click would answer the next.
  var answered_earlier =
    Set.of(@asked.filter(it => it.status is :answered).map(it => it.organization_id))
  live due = @asked.filter(it => not @answered_earlier.has(it.organization_id))
  live done = @asked.filter(it => @answered_earlier.has(it.organization_id))

  <title>"Your declaration"</title>
  <header>
    <hgroup>
      <h1>"Your {@declaration.year} declaration"</h1>
      <p>
        "A tie is a job, a relative, a board seat, money, or anything else that could seem to sway you. An agenda shows the board that you have a tie, but only a secretary sees what it is."
      </p>
    </hgroup>
  </header>
  if @asked.is_empty() {
    <p class="empty">
      "The secretary hasn't listed any organizations yet, so there's nothing to answer."
    </p>
  } else {
    <Progress asked={@asked}/>
  }
  if not @due.is_empty() {
    <section>
      <h2>"To answer"</h2>
      <QuestionList asked={@due}/>
      <NoTieToTheRest asked={@asked}/>
    </section>
  }
  if not @done.is_empty() {
    <section>
      <h2>"Already answered"</h2>
      <QuestionList asked={@done}/>
    </section>
  }
  <History answers={@declaration.history}/>
  <InterestHistory steps={@declaration.interest_history}/>
}

view Progress(asked: List<Question>) {
  live answered = asked.count(it => it.status is :answered)

  if @answered == asked.size {
    <p class="alert success" role="status">
      <Icon name={icons.circle_check}/>
      "Your declaration is complete. If anything changes during the year, update it here."
    </p>
  } else {
    <div class="progress">
      <p role="status">"{@answered} of {asked.size} answered"</p>
      <progress aria-label="Answered" value={@answered} max={asked.size}></progress>
      <small class="muted">"Each answer is saved as you give it."</small>
    </div>
  }
}

view QuestionList(asked: List<Question>) {
  <ul class="questions">
    for question in asked { <QuestionRow question={question}/> }
  </ul>
}

// This leaves out an earlier tie, which has to be confirmed or ended by itself, and any answer
// that's on its way to the server.
view NoTieToTheRest(asked: List<Question>) {
  live being_saved = Set.of(
    Server.declarations.declare_no_tie.pending.flat_map(
      call => call.args.seen.value.map(it => it.organization_id)
    ) + Server.declarations.declare_tie.pending.map(call => call.args.seen.value.organization_id)
  )
  live rest = asked.filter(it => {
    it.status is not :answered
      and it.latest?.tie is none
      and not @being_saved.has(it.organization_id)
  })

  action declare() {
    skip if running

    // The list may change while they read the question, and only what it names is sent.
    // allow(unchecked-edit): It changes with their own answers, and they then read each name.
    seen = Seen.of(@rest)
    names = locale.list(seen.value.map(it => Text(it.profile.name)), :disjunction)
    if await dialog.confirm(
      "No tie to any of these?",
      "I have no tie to {names}.",
      accept: "I declare this",
    ) {
      await Server.declarations.declare_no_tie(seen)
    }
  }

  if @rest.size > 1 {
    <div class="row">
      <button class="primary end" on.click={declare()}>
        "No tie to the remaining {@rest.size}"
      </button>
    </div>
  }
}
