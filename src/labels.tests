import test_tabs { role }
import server/scenarios
import ./agenda
import ./declarations
import ./main { play }
import ./helpers/accounts { secretary }
import ./helpers/agendas { agenda_of, item_called, names, put_on_agenda, scheduled }
import ./helpers/answers { declares, has_no_tie, has_tie }
import ./helpers/boards { meeting_with_all_cleared, meeting_with_lunch_waiting, Sample }
import ./helpers/clock { march_4, skip_to }
import ./helpers/lists { archive, listed, rename }
import ./helpers/screens { involved, new_item_form, wording_once_recorded }

with scenarios

test "an organization that's added after a meeting has its present name, and no answers" {
  play(() => {
    Sample { id, ann, .. } = meeting_with_lunch_waiting()
    skip_to(march_4)
    _ = listed("Diary")
    skip_to("2027-03-06T09:00:00Z")
    rename("Diary", "Dairy")
    has_no_tie(ann, ["Dairy"])
    put_on_agenda(id, "Milk", ["Dairy"])
    milk = copy agenda_of(id).items[2]
    expect milk.organizations == ["Dairy"] and names(milk, :to_ask) == ["Ann", "Bo", "Cy", "Di"]
  })
}

test "an organization that has since taken another's name is called \"added later\""
    with test_tabs {
  play(() => {
    Sample { id, di, .. } = meeting_with_all_cleared()
    april = scheduled("April meeting", "2027-04-05")
    skip_to("2027-03-02T09:00:00Z")
    rename("Bank", "Old Bank")
    _ = listed("Bank")
    has_tie(di, "Bank")
    put_on_agenda(april, "Switch", ["Old Bank", "Bank"])
    expect item_called(april, "Switch").organizations == ["Old Bank", "Bank"]

    tab = new_item_form(id)
    tab.type("What's to be decided", "Switch")
    tab.type(involved, "Bank")
    expect tab.texts(role(:option)) == ["Bank now Old Bank", "Bank (added later)"]
    tab.press("enter")
    tab.type(involved, "bank (added later)")
    tab.click("Add to agenda")
    expect tab.is_visible("Involves Bank and Bank (added later)")
    expect wording_once_recorded(id)[3]
      == "Switch: Di had declared a tie to Bank, and had to leave. Di declared a tie to Bank (added later) after the meeting, and isn't counted. Not counted, for want of a declaration: Ann, Bo, and Cy. 0 members could decide, short of the 3 needed."
    expect item_called(id, "Switch").organizations == ["Bank", "Bank (added later)"]
    expect di.send(Server.declarations.mine()).questions.map(it => Text(it.profile.name))
      == ["Bank", "Cafe", "Old Bank"]
  })
}

test "so is one that has taken an archived one's name, in other capitals" with test_tabs {
  play(() => {
    (Sample { id, bo, .. }, _) = (meeting_with_all_cleared(), listed("Dairy"))
    archive("Dairy")
    skip_to("2027-03-02T09:00:00Z")
    rename("Dairy", "Old Dairy")
    _ = listed("DAIRY")
    put_on_agenda(id, "Milk", ["DAIRY"])
    expect item_called(id, "Milk").organizations == ["DAIRY (added later)"]
    declares(bo, id, "Milk")
    expect wording_once_recorded(id)[3]
      == "Milk: Bo declared a personal interest after the meeting, and isn't counted. Not counted, for want of a declaration: Ann, Cy, and Di. 0 members could decide, short of the 3 needed."
  })
}

// ## Names that are used again

// Those with one `key` count as the same name.
table Spelling | label: Str | key: Int {
  bank         | "Bank"     | 0
  loud_bank    | " BANK"    | 0
  old_bank     | "Old Bank" | 1
  cafe         | "Cafe"     | 2
}

// Renames one of the organizations, or else adds one. `which` is taken round those and one more.
data Naming { which: u8, name: Spelling }
type Namings = List<Naming> where it.size <= 6

fn take_namings(namings: [Naming], edit names: List<Spelling>) {
  for Naming { which, name } in namings {
    if names.any(it => it.key == name.key) { continue }
    at = Int(which) % (names.size + 1)
    if at == names.size {
      _ = listed(name.label)
      names.push(name)
    } else {
      rename(names[at].label, name.label)
      names[at] = name
    }
  }
}

test "however names are reused, a meeting tells its organizations apart" (
  before: Namings,
  after: Namings,
) {
  play(() => {
    var names = List<Spelling>()
    take_namings(before, edit names)
    on_the_day = copy names
    skip_to("2027-03-04T09:00:00Z")
    take_namings(after, edit names)

    id = scheduled("AGM", "2027-03-01")
    put_on_agenda(id, "Fair", names.map(it => it.label))
    meeting = agenda_of(id)
    shown = meeting.items[0].organizations
    expect Set.of(shown.map(name => name.trim().lower_ascii())).size == shown.size
    for i, name in names {
      mark = if on_the_day.any(it => it.key == name.key) { " (added later)" } else { "" }
      expect shown[i] == (on_the_day.get(i)?.label else "{name.label}{mark}")
    }

    offered = secretary().send(Server.agenda.choices(meeting.occasion.day))
    expect offered.map(it => it.name).sorted() == shown.sorted()
  })
}
