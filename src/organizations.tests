import test_tabs { css }
import server/scenarios
import ./agenda
import ./main { play }
import ./helpers/accounts { secretary }
import ./helpers/agendas { agenda_of, outcome, put_on_agenda, scheduled }
import ./helpers/answers { asked_of }
import ./helpers/boards { meeting_with_all_cleared, Sample }
import ./helpers/clock { skip_to }
import ./helpers/lists { edit_profile, listed, rename }

test "organizations are listed by name, and none is listed twice" with scenarios, test_tabs {
  play(() => {
    tab = secretary().open_tab("/organizations")
    for name in ["Oak Bank", "alder Print", " oak  BANK"] {
      tab.click("Add organization")
      tab.type("Name", name)
      tab.click("Add")
    }

    expect tab.is_visible("Oak Bank is already on the list.")
    tab.click("Cancel")
    expect tab.texts(css("td strong")) == ["alder Print", "Oak Bank"]
    expect rename("alder Print", "Oak bank") fails e and e.message.contains("already on the list")
  })
}

test "a name that's pasted with another kind of space is still the same name" with scenarios {
  play(() => {
    _ = listed("Oak Bank")
    for space in ["\t", "\u{a0}", " \u{a0}", "\u{2009}", "\u{202f}", "\u{3000}"] {
      expect listed("Oak{space}Bank") fails e and e.message == "Oak Bank is already on the list."
    }
  })
}

test "so is one with a hidden character, or with a phone's apostrophe or dash" with scenarios {
  play(() => {
    _ = listed("St Mary's Co-op")
    for name in [
      "St Mary's\u{200b} Co-op",
      "St Ma\u{ad}ry's Co-op",
      "St Mary's Co-op\u{200e}",
      "St Mary’s Co-op",
      "St Mary's Co–op",
    ] {
      expect listed(name) fails e and e.message == "St Mary's Co-op is already on the list."
    }
  })
}

test "an organization is renamed with a warning, archived and restored" with scenarios, test_tabs {
  play(() => {
    _ = (listed("Bank"), listed("Printer"))
    tab = secretary().open_tab("/organizations")
    tab.click("Actions for Bank")
    tab.click("Edit")
    tab.type("Name", "Oak Bank")
    expect tab.has_text(css(".alert"), "they'll all be asked again")
    tab.click("Save")

    tab.click("Actions for Oak Bank")
    tab.click("Archive")
    expect tab.is_visible("Each member is asked about 1 organization.")
    expect listed("Oak Bank") fails e and e.message.contains("Restore it instead")
    tab.click("Actions for Oak Bank")
    tab.click("Restore")
    expect tab.is_visible("Each member is asked about 2 organizations.")
  })
}

test "a new relationship or description is on the form, and asks nobody again"
    with scenarios, test_tabs {
  play(() => {
    Sample { id, ann, .. } = meeting_with_all_cleared()
    edit_profile("Bank", profile => {
      profile.dealing = :funder
      profile.note = "High Street branch"
    })

    expect ann.open_tab("/declaration").is_visible("Funder · High Street branch")
    expect asked_of("Ann").is_empty() and outcome(id, "Loan") == "cleared: Ann Bo Cy//Di"
  })
}

// ## Names that are used again

// Those with one `key` count as the same name.
table Spelling | label: Str | key: Int {
  bank         | "Bank"     | 0
  loud_bank    | " BANK"    | 0
  old_bank     | "Old Bank" | 1
  cafe         | "Cafe"     | 2
}

// Renames one of the organizations, or else adds one. `which` is taken round those and one more.
data Naming { which: u8, name: Spelling }
type Namings = List<Naming> where it.size <= 6

fn take_namings(namings: [Naming], edit names: List<Spelling>) {
  for Naming { which, name } in namings {
    if names.any(it => it.key == name.key) { continue }
    at = Int(which) % (names.size + 1)
    if at == names.size {
      _ = listed(name.label)
      names.push(name)
    } else {
      rename(names[at].label, name.label)
      names[at] = name
    }
  }
}

test "however names are reused, a meeting tells its organizations apart" (
  before: Namings,
  after: Namings,
) with scenarios {
  play(() => {
    var names = List<Spelling>()
    take_namings(before, edit names)
    on_the_day = copy names
    skip_to("2027-03-04T09:00:00Z")
    take_namings(after, edit names)

    id = scheduled("AGM", "2027-03-01")
    put_on_agenda(id, "Fair", names.map(it => it.label))
    meeting = agenda_of(id)
    shown = meeting.items[0].organizations
    expect Set.of(shown.map(name => name.trim().lower_ascii())).size == shown.size
    for i, name in names {
      mark = if on_the_day.any(it => it.key == name.key) { " (added later)" } else { "" }
      expect shown[i] == (on_the_day.get(i)?.label else "{name.label}{mark}")
    }

    offered = secretary().send(Server.agenda.choices(meeting.occasion.day))
    expect offered.map(it => it.name).sorted() == shown.sorted()
  })
}
