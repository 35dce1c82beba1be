import test_tabs { css }
import server/scenarios
import ./main { play }
import ./helpers/accounts { secretary }
import ./helpers/agendas { outcome }
import ./helpers/answers { asked_of }
import ./helpers/boards { meeting_with_all_cleared, Sample }
import ./helpers/lists { edit_profile, listed, rename }

test "organizations are listed by name, and none is listed twice" with scenarios, test_tabs {
  play(() => {
    tab = secretary().open_tab("/organizations")
    for name in ["Oak Bank", "alder Print", " oak  BANK"] {
      tab.click("Add organization")
      tab.type("Name", name)
      tab.click("Add")
    }

    expect tab.is_visible("Oak Bank is already on the list.")
    tab.click("Cancel")
    expect tab.texts(css("td strong")) == ["alder Print", "Oak Bank"]
    expect rename("alder Print", "Oak bank") fails e and e.message.contains("already on the list")
  })
}

test "a name that's pasted with another kind of space is still the same name" with scenarios {
  play(() => {
    _ = listed("Oak Bank")
    for space in ["\t", "\u{a0}", " \u{a0}", "\u{2009}", "\u{202f}", "\u{3000}"] {
      expect listed("Oak{space}Bank") fails e and e.message == "Oak Bank is already on the list."
    }
  })
}

test "so is one with a hidden character, or with a phone's apostrophe or dash" with scenarios {
  play(() => {
    _ = listed("St Mary's Co-op")
    for name in [
      "St Mary's\u{200b} Co-op",
      "St Ma\u{ad}ry's Co-op",
      "St Mary's Co-op\u{200e}",
      "St Mary’s Co-op",
      "St Mary's Co–op",
    ] {
      expect listed(name) fails e and e.message == "St Mary's Co-op is already on the list."
    }
  })
}

test "an organization is renamed with a warning, archived and restored" with scenarios, test_tabs {
  play(() => {
    _ = (listed("Bank"), listed("Printer"))
    tab = secretary().open_tab("/organizations")
    tab.click("Actions for Bank")
    tab.click("Edit")
    tab.type("Name", "Oak Bank")
    expect tab.has_text(css(".alert"), "they'll all be asked again")
    tab.click("Save")

    tab.click("Actions for Oak Bank")
    tab.click("Archive")
    expect tab.is_visible("Each member is asked about 1 organization.")
    expect listed("Oak Bank") fails e and e.message.contains("Restore it instead")
    tab.click("Actions for Oak Bank")
    tab.click("Restore")
    expect tab.is_visible("Each member is asked about 2 organizations.")
  })
}

test "a new relationship or description is on the form, and asks nobody again"
    with scenarios, test_tabs {
  play(() => {
    Sample { id, ann, .. } = meeting_with_all_cleared()
    edit_profile("Bank", profile => {
      profile.dealing = :funder
      profile.note = "High Street branch"
    })

    expect ann.open_tab("/declaration").is_visible("Funder · High Street branch")
    expect asked_of("Ann").is_empty() and outcome(id, "Loan") == "cleared: Ann Bo Cy//Di"
  })
}
