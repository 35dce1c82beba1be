// The register's screens.
import test_tabs { BrowserTab, css }
import server/scenarios { anonymous, wait }
import ./main { play }
import ./helpers/accounts { account_of, leaving, secretary }
import ./helpers/agendas {
  delete_meeting, edit_item, put_on_agenda, record_now, reschedule, scheduled, take_off,
}
import ./helpers/answers { declares, has_no_tie, interest_rows, withdraws }
import ./helpers/boards { meeting_with_all_cleared, meeting_with_each_verdict, Sample }
import ./helpers/clock { skip_to }
import ./helpers/lists { rename }

with scenarios

fn column(tab: BrowserTab, number: Int) -> List<Text> {
  tab.texts(css("tbody tr > :nth-child({number})"))
}

test "the register adds up by member, by organization and by tie" with test_tabs {
  play(() => {
    bo = meeting_with_each_verdict().bo
    wait(48h)
    has_no_tie(bo, ["Bank"])
    tab = secretary().open_tab("/register")
    expect tab.is_visible("2 of 4 declarations complete")
    expect tab.texts(css("tbody a")) == ["Ann", "Bo", "Cy", "Di"]
    expect column(tab, 2) == ["Complete", "Complete", "2 of 3 answered", "1 of 3 answered"]
    expect column(tab, 3) == ["Mar 1, 2027", "Mar 3, 2027", "Mar 1, 2027", "Mar 1, 2027"]
    expect column(tab, 4) == ["0", "1", "1", "1"]

    tab.click("By organization")
    expect column(tab, 2) == ["Di", "Nobody", "Bo, Cy"]
    expect column(tab, 3) == ["Nobody", "Cy, Di", "Di"]
    expect column(tab, 4) == ["3", "2", "1"]

    tab.click("All ties")
    expect column(tab, 1) == ["Bo", "Cy", "Di"] and column(tab, 2) == ["Dairy", "Dairy", "Bank"]
    expect column(tab, 4) == ["My aunt", "My uncle", "My son"]
  })
}

test "after a renaming, the register keeps the tie and has the rest to ask" with test_tabs {
  play(() => {
    _ = meeting_with_each_verdict()
    rename("Bank", "Banker")
    tab = secretary().open_tab("/register?part=organizations")
    expect tab.is_visible("0 of 4 declarations complete")
    expect tab.texts(css("tbody tr:first-child > *")) == ["Banker", "Di", "Ann, Bo, Cy", "0"]
    tab.click("All ties")
    expect column(tab, 5) == ["Mar 1, 2027", "Mar 1, 2027", "Mar 1, 2027 To renew"]
  })
}

test "a secretary can read, but not change, the declaration of someone who has left"
    with test_tabs {
  play(() => {
    _ = meeting_with_each_verdict()
    secretary().send(leaving("Cy"))
    tab = secretary().open_tab("/board")
    tab.click("Actions for Cy")
    tab.click("Read declaration")
    expect tab.texts(css(".answer")) == [
      "Declared Mar 1, 2027 · No tie",
      "Not answered yet",
      "Declared Mar 1, 2027 · Relative: My uncle",
    ]
    expect tab.count(css(".questions button")) == 0
  })
}

test "only a secretary can download the register, or read another's declaration" {
  play(() => {
    ann = meeting_with_each_verdict().ann
    rename("Cafe", "Caterer")
    rows = secretary().get("/register.csv").body.lines()
    expect rows.size == 13
    expect rows[1] == "Ann,Bank,Current,No tie,,2027-03-01"
    expect rows[2] == "Ann,Caterer,To renew,No tie,,2027-03-01"
    expect rows[10] == "Di,Bank,Current,Relative,My son,2027-03-01"
    expect rows[11] == "Di,Caterer,Unanswered,,,"

    expect ann.get("/register.csv").status() == 403
    expect anonymous().get("/register.csv").status() == 401
    expect ann.send(Server.register.declaration(account_of("Di").id)) fails e
      and e.kind is :forbidden
  })
}

// ## Personal interests

test "each member and item has one row, from their latest declaration" with test_tabs {
  play(() => {
    Sample { id, ann, bo, cy, di } = meeting_with_all_cleared()
    at_first = secretary().open_tab("/register?part=interests")
    expect at_first.is_visible("Nobody has declared a personal interest.")
    expect interest_rows().is_empty()
    ties = secretary().get("/register.csv").body

    declares(bo, id, "Lunch", "My niece is the cook")
    declares(ann, id, "Expenses", "They're mine")
    declares(di, id, "Expenses", "I drove")
    declares(cy, id, "Loan", "I'd guarantee it")
    edit_item(id, "Lunch", topic => { topic.title = "Catering" })
    reschedule(id, "2027-03-03")
    skip_to("2027-03-02T09:00:00Z")
    declares(bo, id, "Catering", "My niece owns it")
    withdraws(ann, id, "Expenses")
    take_off(id, "Expenses")
    expect secretary().get("/register.csv").body == ties

    secretary().send(leaving("Cy"))
    skip_to("2027-03-03T09:00:00Z")
    if each(false, true) { record_now(id) }
    expect interest_rows() == [
      "Bo,Spring meeting,2027-03-03,Catering,My niece owns it,2027-03-02,Declared",
      "Cy,Spring meeting,2027-03-01,Loan,I'd guarantee it,2027-03-01,Declared",
      "Di,Spring meeting,2027-03-01,Expenses,I drove,2027-03-01,Item removed",
      "Ann,Spring meeting,2027-03-01,Expenses,They're mine,2027-03-01,Withdrawn",
    ]

    tab = secretary().open_tab("/register?part=interests")
    expect tab.texts(css("tbody tr:first-child > *")) == [
      "Bo", "Spring meeting", "Mar 3, 2027", "Catering", "My niece owns it", "Mar 2, 2027",
      "Declared",
    ]
    expect column(tab, 1) == ["Bo", "Cy", "Di", "Ann"]
    expect column(tab, 7) == ["Declared", "Declared", "Item removed", "Withdrawn"]
    expect tab.attribute("Download personal interests", "href") == "/personal-interests.csv"
  })
}

test "a deleted meeting's interests stay, and only a secretary gets the list" {
  play(() => {
    (ann, id) = (meeting_with_all_cleared().ann, scheduled("AGM", "2027-06-01"))
    put_on_agenda(id, "Gifts", [])
    declares(ann, id, "Gifts", "=1+1")
    delete_meeting(id)
    expect interest_rows().map(row => row.replace("\"", ""))
      == ["Ann,AGM,2027-06-01,Gifts,'=1+1,2027-03-01,Item removed"]

    expect ann.send(Server.register.overview()) fails e and e.kind is :forbidden
    expect ann.get("/personal-interests.csv").status() == 403
    expect anonymous().get("/personal-interests.csv").status() == 401
  })
}
