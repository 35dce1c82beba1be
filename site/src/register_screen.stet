// The register of interests, and one member's declaration as a secretary reads it.
import icons { Icon }
import widgets/tabs
import ../../src/register
import ./answer_parts { History, InterestHistory, QuestionText }
import ./layout { Shell }
import ./register_tables { InterestTable, MemberTable, OrganizationTable, TieTable }
import ./remind_button { RemindButton }

table Part      | label: Str {
  members       | "By member"
  organizations | "By organization"
  ties          | "All ties"
  interests     | "Personal interests"
}

view RegisterScreen(edit part: Part = :members) at "/register" in Shell {
  live overview = await Server.register.overview()
  live complete = @overview.members.count(member => member.unanswered == 0)

  <title>"Register"</title>
  <header>
    <hgroup>
      <h1>"Register of interests, {@overview.year}"</h1>
      <p>
        "{@complete} of {@overview.members.size.with_noun("declaration", "declarations")} complete"
      </p>
    </hgroup>
    <div class="row no-print">
      <RemindButton
        member_ids={@overview.members.filter(it => it.unanswered > 0).map(it => it.id)}
      />
      if @part is :interests {
        <a class="button" href="/personal-interests.csv" download>
          <Icon name={icons.download}/>"Download personal interests"
        </a>
      } else {
        <a class="button" href="/register.csv" download><Icon name={icons.download}/>"Download"</a>
      }
    </div>
  </header>
  <div class="stack">
    <tabs.Tabs
      id="parts"
      aria-label="Parts of the register"
      items={Part.all}
      selected={@part}
      on.select={@part = value}
    >
      view label(tab) { {tab.label} }
    </tabs.Tabs>
    <tabs.Panel id="parts">
      match @part {
        :members => <MemberTable lines={@overview.members}/>
        :organizations => <OrganizationTable lines={@overview.organizations}/>
        :ties => <TieTable lines={@overview.ties}/>
        :interests => <InterestTable lines={@overview.interests}/>
      }
    </tabs.Panel>
  </div>
}

view MemberScreen(id: Text) at "/register/{id}" in Shell {
  live declaration = await Server.register.declaration(id)

  <title>{@declaration.member_name}</title>
  <header>
    <hgroup>
      <h1>{@declaration.member_name}</h1>
      <p>"Declaration for {@declaration.year}. Only they can change it."</p>
    </hgroup>
    <button class="ghost no-print" on.click={Window.print()}>
      <Icon name={icons.printer}/>"Print"
    </button>
  </header>
  if @declaration.questions.is_empty() {
    <p class="empty">"No organizations are listed yet."</p>
  } else {
    <ul class="questions">
      for question in @declaration.questions {
        <li class.due={question.status is not :answered}><QuestionText question={question}/></li>
      }
    </ul>
  }
  <History answers={@declaration.history}/>
  <InterestHistory steps={@declaration.interest_history}/>
}
