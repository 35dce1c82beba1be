// The register's screens. agenda.tests says what's in the sample.
import test_tabs { BrowserTab, css, role }
import server/scenarios { anonymous, wait }
import ./account { secretary }
import ./agenda { sample_meeting }
import ./declarations { has_no_tie }
import ./main { play }
import ./organizations { rename }
import ./people { account_of, leaving }

with scenarios

fn column(tab: BrowserTab, number: Int) -> List<Text> {
  tab.texts(css("tbody tr > :nth-child({number})"))
}

test "the register adds up by member, by organization and by tie" with test_tabs {
  play(() => {
    bo = sample_meeting().bo
    wait(48h)
    has_no_tie(bo, ["Bank"])
    tab = secretary().open_tab("/register")
    expect tab.is_visible("2 of 4 declarations complete")
    expect tab.texts(css("tbody a")) == ["Ann", "Bo", "Cy", "Di"]
    expect column(tab, 2) == ["Complete", "Complete", "2 of 3 answered", "1 of 3 answered"]
    expect column(tab, 3) == ["Mar 1, 2027", "Mar 3, 2027", "Mar 1, 2027", "Mar 1, 2027"]
    expect column(tab, 4) == ["0", "1", "1", "1"]

    tab.click("By organization")
    expect column(tab, 2) == ["Di", "Nobody", "Bo, Cy"]
    expect column(tab, 3) == ["Nobody", "Cy, Di", "Di"]
    expect column(tab, 4) == ["3", "2", "1"]

    tab.click("All ties")
    expect column(tab, 1) == ["Bo", "Cy", "Di"] and column(tab, 2) == ["Dairy", "Dairy", "Bank"]
    expect column(tab, 4) == ["My aunt", "My uncle", "My son"]
  })
}

test "after a renaming, the register keeps the tie and has the rest to ask" with test_tabs {
  play(() => {
    _ = sample_meeting()
    rename("Bank", "Banker")
    tab = secretary().open_tab("/register?part=organizations")
    expect tab.is_visible("0 of 4 declarations complete")
    expect tab.texts(css("tbody tr:first-child > *")) == ["Banker", "Di", "Ann, Bo, Cy", "0"]
    tab.click("All ties")
    expect column(tab, 5) == ["Mar 1, 2027", "Mar 1, 2027", "Mar 1, 2027 To renew"]
  })
}

test "a secretary can read, but not change, the declaration of someone who has left"
    with test_tabs {
  play(() => {
    _ = sample_meeting()
    secretary().send(leaving("Cy"))
    tab = secretary().open_tab("/board")
    tab.click("Actions for Cy")
    tab.click("Read declaration")
    expect tab.texts(css(".answer")) == [
      "Declared Mar 1, 2027 · No tie",
      "Not answered yet",
      "Declared Mar 1, 2027 · Relative: My uncle",
    ]
    expect tab.count(css(".questions button")) == 0
  })
}

test "only a secretary can download the register, or read another's declaration" {
  play(() => {
    ann = sample_meeting().ann
    rename("Cafe", "Caterer")
    rows = secretary().get("/register.csv").body.lines()
    expect rows.size == 13
    expect rows[1] == "Ann,Bank,Current,No tie,,2027-03-01"
    expect rows[2] == "Ann,Caterer,To renew,No tie,,2027-03-01"
    expect rows[10] == "Di,Bank,Current,Relative,My son,2027-03-01"
    expect rows[11] == "Di,Caterer,Unanswered,,,"

    expect ann.get("/register.csv").status() == 403
    expect anonymous().get("/register.csv").status() == 401
    expect ann.send(Server.register.declaration(account_of("Di").id)) fails e
      and e.kind is :forbidden
  })
}
