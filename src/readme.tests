// The example in README.md, step by step. Change the two together.
import test_tabs { BrowserTab, css, open_tab }
import server/scenarios { Checkpoint, checkpoint }
import ./main { play }
import ./helpers/accounts { mailed_code, sign_in_by_form }
import ./helpers/screens { group, involved }

test "the example runs as shown" with scenarios, test_tabs {
  play(() => {
    (office, since) = (open_tab("/"), checkpoint())
    sign_in_by_form(office, "secretary", "a-password")

    office.click("Organizations")
    office.click("Add organization")
    office.type("Name", "Bank")
    office.click("Add")

    office.click("Board")
    office.click("Change the rules")
    office.type("Quorum", "1")
    office.click("Save")
    for name in ["Ann", "Bo"] {
      office.click("Invite someone")
      office.type("Name", name)
      office.type("Email", "{name.lower_ascii()}@example.com")
      office.click("Send invitation")
    }

    office.click("Meetings")
    office.click("New meeting")
    office.type("Date", "2027-03-01")
    office.click("Add meeting")
    office.click("Add item")
    office.type("What's to be decided", "Loan")
    office.type(involved, "Bank")
    office.click("Add to agenda")
    expect office.texts(css(".verdict")) == ["Waiting for answers"]

    private = open_tab("/", browser: "private")
    accept_and_open_form(private, "ann", since)
    private.click("No tie to Bank")

    accept_and_open_form(private, "bo", since)
    private.click("I have a tie to Bank")
    private.click("Job")
    private.click("Declare this tie")

    office.reload()
    expect office.texts(css(".verdict")) == ["Cleared"] and group(office, 1, :may_stay) == ["Ann"]
    expect group(office, 1, :must_leave) == ["Bo tie to Bank"]

    office.click("Record for the minutes")
    office.click("Record it")
    expect office.texts(css(".wording p")) == [
      "Loan: Bo had declared a tie to Bank, and had to leave. 1 member could decide, which met the 1 needed.",
    ]
  })
}

fn accept_and_open_form(tab: BrowserTab, name: Str, since: Checkpoint) {
  tab.visit("/reset#{mailed_code(name, since)}")
  tab.type("Password", "a-long-password")
  tab.click("Set password")
  tab.click("Sign in with it")
  sign_in_by_form(tab, name, "a-long-password")
  tab.click(css("nav a[href='/declaration']"))
}
