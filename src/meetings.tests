// The first screen, and a meeting's own.
import test_tabs { css }
import server/scenarios { becomes_true, wait }
import ./main { play }
import ./helpers/accounts { invited, secretary }
import ./helpers/agendas { agenda_of, names, put_on_agenda, reschedule, scheduled }
import ./helpers/answers { has_no_tie, has_tie }
import ./helpers/boards { meeting_with_each_verdict, Sample }
import ./helpers/clock { skip_to }
import ./helpers/lists { listed }
import ./helpers/screens { group }

with scenarios, test_tabs

test "an agenda shows who must leave, who is still to be asked, and whether enough remain" {
  play(() => {
    Sample { id, ann, .. } = meeting_with_each_verdict()
    put_on_agenda(id, "Fair", ["Bank", "Cafe", "Dairy"])
    tab = ann.open_tab("/meetings/{id}")
    expect tab.is_visible("Monday, March 1, 2027 · 1 of 4 items cleared")
    expect tab.texts(css(".item h2")) == ["1. Loan", "2. Lunch", "3. Milk", "4. Fair"]
    expect tab.texts(css(".verdict"))
      == ["Cleared", "Waiting for answers", "Too few can decide", "Too few can decide"]
    expect tab.texts(css(".tally p")) == [
      "3 can decide, and it takes 3.",
      "2 can decide, and it takes 3. It clears if 1 more declares no tie.",
      "1 can decide, and it takes 3. Even with every answer in, there would be 2 at most.",
      "1 can decide, and it takes 3.",
    ]

    expect group(tab, 1, :may_stay) == ["Ann", "Bo", "Cy"]
    expect group(tab, 1, :must_leave) == ["Di tie to Bank"] and group(tab, 1, :to_ask).is_empty()
    expect group(tab, 2, :to_ask) == ["Cy", "Di"]
    expect group(tab, 4, :must_leave) == ["Bo tie to Dairy", "Cy tie to Dairy", "Di tie to Bank"]
    expect tab.texts(css(".item:nth-of-type(3) h3"))
      == ["Must leave · 2", "Still to ask · 1", "Can decide · 1"]
    expect not tab.received_text().contains("My son")
  })
}

test "those who can decide reach the line on a cleared item, and on no other" {
  play(() => {
    Sample { id, ann, di, .. } = meeting_with_each_verdict()

    // Those who can decide the loan are then not the first in the alphabet.
    has_tie(ann, "Bank")
    has_no_tie(di, ["Bank"])
    tab = ann.open_tab("/meetings/{id}")
    expect [1, 2, 3].map(n => tab.count(css(".item:nth-of-type({n}) .seat.may_stay"))) == [3, 2, 1]
    expect tab.count(css(".seat:nth-child(3) + .quorum-line")) == 3
    expect tab.count(css(".seat.may_stay + .quorum-line")) == 1
    expect tab.count(css(".quorum-line ~ .seat.may_stay")) == 0
    expect tab.texts(css(".verdict.success")) == ["Cleared"]
  })
}

test "a member is told their own part, and sees the agenda change as they answer" {
  play(() => {
    Sample { id, di, .. } = meeting_with_each_verdict()
    tab = di.open_tab("/meetings/{id}")
    expect tab.texts(css(".alert")) == [
      "You won't be counted for items 2 and 3 until you finish your declaration.",
      "You must leave the room for item 1.",
    ]

    has_no_tie(di, ["Cafe", "Dairy"])
    expect becomes_true(15s, () => tab.texts(css(".verdict"))[1] == "Cleared")
    expect tab.texts(css(".alert")) == ["You must leave the room for item 1."]
  })
}

test "a meeting that's over no longer asks for answers" {
  play(() => {
    Sample { id, di, .. } = meeting_with_each_verdict()
    wait(48h)
    tab = di.open_tab("/meetings/{id}")
    expect tab.texts(css(".verdict")) == ["Cleared", "Not cleared", "Not cleared"]
    expect tab.texts(css(".tally p"))[1] == "2 could decide, and it took 3."
    expect tab.count(css(".alert")) == 0
    expect not secretary().open_tab("/meetings/{id}").is_visible("Remind 2 members")
  })
}

test "the first screen has the next meetings first, with each verdict and a member's own part" {
  play(() => {
    _ = (
      scheduled("AGM", "2027-09-01"),
      scheduled("Winter", "2027-01-05"),
      scheduled("Eve", "2027-02-28"),
    )
    tab = meeting_with_each_verdict().di.open_tab("/")
    expect tab.is_visible("Your declaration has 2 organizations still to answer.")
    expect tab.texts(css(".meeting h2")) == ["Spring meeting", "AGM"]
    expect tab.texts(css(".earlier a")) == ["Eve", "Winter"]
    expect tab.texts(css(".meeting .status"))
      == ["Cleared", "Waiting for answers", "Too few can decide"]
    expect tab.texts(css(".meeting li > div"))
      == ["1. Loan You step out", "2. Lunch Needs your answer", "3. Milk Needs your answer"]
    expect not tab.is_visible("New meeting")
  })
}

test "the first screen doesn't ask for an answer that can't be given until next year's form" {
  play(() => {
    Sample { id, ann, .. } = meeting_with_each_verdict()
    reschedule(id, "2028-01-04")
    expect ann.open_tab("/").texts(css(".meeting li > div")) == ["1. Loan", "2. Lunch", "3. Milk"]
  })
}

test "both screens ask for an answer just when giving it gets the member counted" {
  clock = each("2027-11-30T23:00:00Z", "2027-12-01T01:00:00Z")
  day = each("2027-11-28", "2027-12-31", "2028-01-01", "2029-01-01")
  play(() => {
    skip_to(clock)
    (ann, _, id) = (invited("Ann"), listed("Bank"), scheduled("AGM", day))
    put_on_agenda(id, "Loan", ["Bank"])
    is_asked = ann.open_tab("/").is_visible("Needs your answer")
    expect ann.open_tab("/meetings/{id}").is_visible("finish your declaration") == is_asked
    has_no_tie(ann, ["Bank"])
    expect names(agenda_of(id).items[0], :may_stay).has("Ann") == is_asked
  })
}

test "a secretary adds a meeting, puts it off until next year, and deletes it" {
  play(() => {
    tab = secretary().open_tab("/")
    tab.click("New meeting")
    tab.type("Date", "2027-04-06")
    tab.click("Add meeting")
    expect tab.is_visible("Tuesday, April 6, 2027")

    tab.click("Actions for this meeting")
    tab.click("Change title or date")
    tab.type("Date", "2028-01-04")
    tab.click("Save")
    expect tab.has_text(css(".alert"), "This meeting falls in 2028.")

    tab.click("Actions for this meeting")
    tab.click("Delete meeting")
    tab.click("Delete")
    expect tab.address() == "/" and tab.is_visible("Invite the board")
  })
}

test "a secretary moves an item down the agenda" {
  play(() => {
    tab = secretary().open_tab("/meetings/{meeting_with_each_verdict().id}")
    tab.click("Actions for this meeting")
    tab.click("Reorder items")
    tab.press_in("Move Loan", "enter")
    tab.press("arrowdown")
    tab.press("enter")
    tab.click("Done")
    expect tab.texts(css(".item h2")) == ["1. Lunch", "2. Loan", "3. Milk"]
  })
}
