// The first screen lists the meetings, and says what each person has left to do.
import icons { Icon }
import locale
import time
import ../../src/account
import ../../src/meetings { ItemSummary, Summary }
import ./layout { Shell }
import ./meeting_forms { NewMeetingDialog }
import ./ruling_view { tone_of }

view HomeScreen() at "/" in Shell {
  live summaries = await Server.meetings.list()
  live me = await Server.account.me()

  // Until the board has a time zone, the reader's own says which meetings are past.
  var today = locale.local_date(Clock.now()) else time.date(Clock.now())
  live coming =
    @summaries.filter(it => not it.is_over and (@me.board_has_zone or it.occasion.day >= @today))
  live earlier = @summaries.filter(it => not @coming.has(it)).reversed()
  var is_scheduling = false

  <title>"Meetings"</title>
  <header>
    <h1>"Meetings"</h1>
    if @me.is_secretary {
      <button class="primary" on.click={@is_scheduling = true}>
        <Icon name={icons.plus}/>"New meeting"
      </button>
    }
  </header>
  <div class="stack">
    if @me.unanswered > 0 {
      <div class="alert warning prompt">
        <span>
          "Your declaration has {@me.unanswered.with_noun("organization", "organizations")} still to answer."
        </span>
        <a class="button primary" href="/declaration">"Answer now"</a>
      </div>
    }
    if @me.is_secretary and not @me.board_has_zone {
      <div class="alert warning prompt">
        <span>
          "Until the board has a time zone, a meeting's day lasts until noon UTC on the next."
        </span>
        <a class="button primary" href="/board">"Choose a time zone"</a>
      </div>
    }
    if @me.is_secretary and @summaries.is_empty() {
      <FirstSteps/>
    } else if @coming.is_empty() {
      <p class="empty">"No meeting is coming up."</p>
    }
    for meeting in @coming { <MeetingCard meeting={meeting}/> }
  </div>
  if not @earlier.is_empty() { <EarlierMeetings earlier={@earlier}/> }
  if @is_scheduling { <NewMeetingDialog on.close={@is_scheduling = false}/> }
}

view FirstSteps() {
  <ol class="steps">
    <li class="card">
      <h2><a href="/board">"Invite the board"</a></h2>
      <p>"Each member gets a link by email. Set the quorum there too."</p>
    </li>
    <li class="card">
      <h2><a href="/organizations">"List the organizations"</a></h2>
      <p>"Members declare, for each one, whether they have a tie to it."</p>
    </li>
    <li class="card">
      <h2>"Add a meeting"</h2>
      <p>"Enter its agenda, and see who must step out for each item."</p>
    </li>
  </ol>
}

view MeetingCard(meeting: Summary) {
  live day = meeting.occasion.day

  <article class="card meeting">
    <div class="day" aria-hidden="true">
      <small>{locale.date(@day, :short_month)}</small>"{@day.day}"
    </div>
    <hgroup>
      <h2><a href="/meetings/{meeting.id}">{meeting.occasion.title}</a></h2>
      <p>{locale.date(@day, :full)}</p>
    </hgroup>
    <Icon name={icons.chevron_right}/>
    <ul class="list">
      for i, item in meeting.items {
        <ItemLine number={i + 1} item={item} takes_answers={meeting.takes_answers}/>
      }
      if meeting.items.is_empty() { <li class="muted">"There's nothing on the agenda yet."</li> }
    </ul>
  </article>
}

view ItemLine(number: Int, item: ItemSummary, takes_answers: Bool) {
  <li>
    <div>
      "{number}. {item.title} "
      if item.own_standing == :must_leave { <span class="badge danger">"You step out"</span> }
      if item.own_standing == :to_ask and takes_answers {
        <span class="badge warning">"Needs your answer"</span>
      }
    </div>
    <span class="status {tone_of(item.verdict)}">{item.verdict.label}</span>
  </li>
}

view EarlierMeetings(earlier: List<Summary>) {
  <section>
    <h2>"Earlier meetings"</h2>
    <ul class="list earlier">
      for meeting in earlier {
        <li>
          <div>
            <a href="/meetings/{meeting.id}">{meeting.occasion.title}</a>
            <small>{locale.date(meeting.occasion.day, :long)}</small>
          </div>
          if meeting.is_recorded {
            cleared = meeting.items.count(item => item.verdict is :cleared)
            <span class="badge">"Recorded · {cleared} of {meeting.items.size} cleared"</span>
          } else {
            <span class="badge warning">"Not recorded yet"</span>
          }
        </li>
      }
    </ul>
  </section>
}
