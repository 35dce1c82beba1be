// The screens about meetings.
import test_tabs { BrowserTab, css, role }
import unicode
import server/scenarios { becomes_true, wait }
import ./main { play }
import ./people { Appointment }
import ./helpers/accounts { invited, inviting, leaving, reappoint, secretary }
import ./helpers/agendas {
  agenda_of, item_called, name_on, names, outcome, put_on_agenda, reschedule, scheduled,
}
import ./helpers/answers { has_no_tie, has_tie }
import ./helpers/boards { meeting_with_all_cleared, meeting_with_each_verdict, Sample }
import ./helpers/clock { skip_to }
import ./helpers/lists { archive, listed }
import ./helpers/screens { concerned, group, involved, new_item_form }

with scenarios, test_tabs

test "an agenda shows who must leave, who is still to be asked, and whether enough remain" {
  play(() => {
    Sample { id, ann, .. } = meeting_with_each_verdict()
    put_on_agenda(id, "Fair", ["Bank", "Cafe", "Dairy"])
    tab = ann.open_tab("/meetings/{id}")
    expect tab.is_visible("Monday, March 1, 2027 · 1 of 4 items cleared")
    expect tab.texts(css(".item h2")) == ["1. Loan", "2. Lunch", "3. Milk", "4. Fair"]
    expect tab.texts(css(".verdict"))
      == ["Cleared", "Waiting for answers", "Too few can decide", "Too few can decide"]
    expect tab.texts(css(".tally p")) == [
      "3 can decide, and it takes 3.",
      "2 can decide, and it takes 3. It clears if 1 more declares no tie.",
      "1 can decide, and it takes 3. Even with every answer in, there would be 2 at most.",
      "1 can decide, and it takes 3.",
    ]

    expect group(tab, 1, :may_stay) == ["Ann", "Bo", "Cy"]
    expect group(tab, 1, :must_leave) == ["Di tie to Bank"] and group(tab, 1, :to_ask).is_empty()
    expect group(tab, 2, :to_ask) == ["Cy", "Di"]
    expect group(tab, 4, :must_leave) == ["Bo tie to Dairy", "Cy tie to Dairy", "Di tie to Bank"]
    expect tab.texts(css(".item:nth-of-type(3) h3"))
      == ["Must leave · 2", "Still to ask · 1", "Can decide · 1"]
    expect not tab.received_text().contains("My son")
  })
}

test "those who can decide reach the line on a cleared item, and on no other" {
  play(() => {
    Sample { id, ann, di, .. } = meeting_with_each_verdict()

    // Those who can decide the loan are then not the first in the alphabet.
    has_tie(ann, "Bank")
    has_no_tie(di, ["Bank"])
    tab = ann.open_tab("/meetings/{id}")
    expect [1, 2, 3].map(n => tab.count(css(".item:nth-of-type({n}) .seat.may_stay"))) == [3, 2, 1]
    expect tab.count(css(".seat:nth-child(3) + .quorum-line")) == 3
    expect tab.count(css(".seat.may_stay + .quorum-line")) == 1
    expect tab.count(css(".quorum-line ~ .seat.may_stay")) == 0
    expect tab.texts(css(".verdict.success")) == ["Cleared"]
  })
}

test "a member is told their own part, and sees the agenda change as they answer" {
  play(() => {
    Sample { id, di, .. } = meeting_with_each_verdict()
    tab = di.open_tab("/meetings/{id}")
    expect tab.texts(css(".alert")) == [
      "You won't be counted for items 2 and 3 until you finish your declaration.",
      "You must leave the room for item 1.",
    ]

    has_no_tie(di, ["Cafe", "Dairy"])
    expect becomes_true(15s, () => tab.texts(css(".verdict"))[1] == "Cleared")
    expect tab.texts(css(".alert")) == ["You must leave the room for item 1."]
  })
}

test "a meeting that's over no longer asks for answers" {
  play(() => {
    Sample { id, di, .. } = meeting_with_each_verdict()
    wait(48h)
    tab = di.open_tab("/meetings/{id}")
    expect tab.texts(css(".verdict")) == ["Cleared", "Not cleared", "Not cleared"]
    expect tab.texts(css(".tally p"))[1] == "2 could decide, and it took 3."
    expect tab.count(css(".alert")) == 0
    expect not secretary().open_tab("/meetings/{id}").is_visible("Remind 2 members")
  })
}

test "the first screen has the next meetings first, with each verdict and a member's own part" {
  play(() => {
    _ = (
      scheduled("AGM", "2027-09-01"),
      scheduled("Winter", "2027-01-05"),
      scheduled("Eve", "2027-02-28"),
    )
    tab = meeting_with_each_verdict().di.open_tab("/")
    expect tab.is_visible("Your declaration has 2 organizations still to answer.")
    expect tab.texts(css(".meeting h2")) == ["Spring meeting", "AGM"]
    expect tab.texts(css(".earlier a")) == ["Eve", "Winter"]
    expect tab.texts(css(".meeting .status"))
      == ["Cleared", "Waiting for answers", "Too few can decide"]
    expect tab.texts(css(".meeting li > div"))
      == ["1. Loan You step out", "2. Lunch Needs your answer", "3. Milk Needs your answer"]
    expect not tab.is_visible("New meeting")
  })
}

test "the first screen doesn't ask for an answer that can't be given until next year's form" {
  play(() => {
    Sample { id, ann, .. } = meeting_with_each_verdict()
    reschedule(id, "2028-01-04")
    expect ann.open_tab("/").texts(css(".meeting li > div")) == ["1. Loan", "2. Lunch", "3. Milk"]
  })
}

test "both screens ask for an answer just when giving it gets the member counted" {
  clock = each("2027-11-30T23:00:00Z", "2027-12-01T01:00:00Z")
  day = each("2027-11-28", "2027-12-31", "2028-01-01", "2029-01-01")
  play(() => {
    skip_to(clock)
    (ann, _, id) = (invited("Ann"), listed("Bank"), scheduled("AGM", day))
    put_on_agenda(id, "Loan", ["Bank"])
    is_asked = ann.open_tab("/").is_visible("Needs your answer")
    expect ann.open_tab("/meetings/{id}").is_visible("finish your declaration") == is_asked
    has_no_tie(ann, ["Bank"])
    expect names(agenda_of(id).items[0], :may_stay).has("Ann") == is_asked
  })
}

test "a secretary adds a meeting, puts it off until next year, and deletes it" {
  play(() => {
    tab = secretary().open_tab("/")
    tab.click("New meeting")
    tab.type("Date", "2027-04-06")
    tab.click("Add meeting")
    expect tab.is_visible("Tuesday, April 6, 2027")

    tab.click("Actions for this meeting")
    tab.click("Change title or date")
    tab.type("Date", "2028-01-04")
    tab.click("Save")
    expect tab.has_text(css(".alert"), "This meeting falls in 2028.")

    tab.click("Actions for this meeting")
    tab.click("Delete meeting")
    tab.click("Delete")
    expect tab.address() == "/" and tab.is_visible("Invite the board")
  })
}

test "a secretary enters an item with two organizations, narrows it, and removes it" {
  play(() => {
    tab = secretary().open_tab("/meetings/{meeting_with_each_verdict().id}")
    tab.click("Add item")
    tab.type("What's to be decided", "Fair")
    for name in ["Bank", "Cafe"] {
      tab.type("Organizations involved", name)
      tab.click(role(:option, name))
    }

    tab.click("Add to agenda")
    expect tab.is_visible("Involves Bank and Cafe") and group(tab, 4, :may_stay) == ["Ann", "Bo"]
    expect group(tab, 4, :to_ask) == ["Cy about Cafe"]

    tab.click("Actions for Fair")
    tab.click("Edit")
    tab.press_in("Organizations involved", "backspace")
    tab.type("Members needed", "4")
    tab.click("Save")
    expect tab.texts(css(".tally p"))[3] == "3 can decide, and it takes 4."

    tab.click("Actions for Fair")
    tab.click("Remove")
    tab.click("Remove it")
    expect tab.texts(css(".item h2")) == ["1. Loan", "2. Lunch", "3. Milk"]
  })
}

// Otherwise the item would involve nobody, and be cleared.
test "an item isn't saved with an organization that was typed but not picked" {
  play(() => {
    tab = secretary().open_tab("/meetings/{meeting_with_each_verdict().id}")
    tab.click("Add item")
    tab.type("What's to be decided", "Posters")
    tab.type("Organizations involved", each("Printer", "Ban"))
    if each(true, false) { tab.focus("Members needed") }
    tab.click("Add to agenda")
    expect tab.count(css(".item")) == 3

    tab.click("Add it to the list")
    tab.click("Add to agenda")
    expect tab.texts(css(".verdict"))[3] == "Waiting for answers"
  })
}

test "a secretary names members on a new item, and takes one off it" {
  play(() => {
    Sample { id, bo, .. } = meeting_with_all_cleared()
    tab = secretary().open_tab("/meetings/{id}")
    tab.click("Add item")
    tab.type("What's to be decided", "Gifts")
    tab.type("Members it concerns", "B")
    tab.click(role(:option, "Bo"))
    tab.type("Members it concerns", "ann")  // A whole name needn't be picked.
    tab.click("Add to agenda")
    expect group(tab, 4, :must_leave) == ["Ann the item concerns them", "Bo the item concerns them"]

    tab.click("Actions for Gifts")
    tab.click("Edit")
    tab.press_in("Members it concerns", "backspace")
    tab.click("Save")
    expect outcome(id, "Gifts") == "cleared: Ann Cy Di//Bo"
    expect bo.open_tab("/").texts(css(".meeting li > div"))
      == ["1. Loan", "2. Lunch", "3. Expenses", "4. Gifts You step out"]
  })
}

test "only members with a seat are offered, and one who has left doesn't hold up an edit" {
  play(() => {
    id = meeting_with_all_cleared().id
    name_on(id, "Expenses", ["Ann"])
    secretary().send(leaving("Ann"))
    tab = secretary().open_tab("/meetings/{id}")
    tab.click("Actions for Expenses")
    tab.click("Edit")
    expect tab.screen().contains("Ann (no seat)")
    tab.press_in("Members it concerns", "arrowdown")
    expect tab.texts(role(:option)) == ["Bo", "Cy", "Di"]

    tab.type("What's to be decided", "Travel")
    tab.click("Save")
    expect outcome(id, "Travel") == "cleared: Bo Cy Di//"
  })
}

test "an item isn't saved with part of a member's name" {
  play(() => {
    tab = secretary().open_tab("/meetings/{meeting_with_all_cleared().id}")
    tab.click("Add item")
    tab.type("What's to be decided", "Gifts")
    tab.type("Members it concerns", "An")
    tab.click("Add to agenda")
    expect tab.is_visible("“An” has no seat at this meeting, so can't be named.")
    expect tab.count(css(".item")) == 3
  })
}

test "an archived organization isn't offered for an item" {
  play(() => {
    _ = (listed("Bank"), listed("Bakery"))
    archive("Bakery")
    tab = secretary().open_tab("/meetings/{scheduled("AGM", "2027-06-01")}")
    tab.click("Add item")
    tab.type("Organizations involved", "Ba")
    expect tab.texts(role(:option)) == ["Bank"]
  })
}

test "a secretary moves an item down the agenda" {
  play(() => {
    tab = secretary().open_tab("/meetings/{meeting_with_each_verdict().id}")
    tab.click("Actions for this meeting")
    tab.click("Reorder items")
    tab.press_in("Move Loan", "enter")
    tab.press("arrowdown")
    tab.press("enter")
    tab.click("Done")
    expect tab.texts(css(".item h2")) == ["1. Lunch", "2. Loan", "3. Milk"]
  })
}

// ## What's typed in an item's form

fn rename_member(name: Str, new_name: Str) {
  reappoint(name, Appointment { name: new_name, position: :member })
}

test "Enter picks the organization whose whole name was typed, or else the first match" {
  (typed, picked) = each(("bank", "Bank"), ("Caf", "Cafe"), ("Ban", "Allied Bank"))
  play(() => {
    (id, _) = (meeting_with_all_cleared().id, listed("Allied Bank"))
    tab = new_item_form(id)
    tab.type(involved, typed)
    tab.press("enter")
    tab.click("Add to agenda")
    expect item_called(id, "New").organizations == [picked]
    expect names(item_called(id, "New"), :must_leave).has("Di") == (picked == "Bank")
  })
}

test "another match can still be chosen by a click or the arrow keys" {
  play(() => {
    (id, _) = (meeting_with_all_cleared().id, listed("Allied Bank"))
    tab = new_item_form(id)
    tab.type(involved, "Bank")
    if each(true, false) {
      tab.click(role(:option, "Allied Bank"))
    } else {
      tab.press("arrowdown")
      tab.press("enter")
    }

    tab.click("Add to agenda")
    expect item_called(id, "New").organizations == ["Allied Bank"]
  })
}

test "a member's whole name names just them, even if it's part of another's or has a comma" {
  (typed, key, expected) = each(
    ("Ed Smith", "enter", "cleared: Alfred Smith Cy Young, Jr. Di//Ed Smith"),
    ("Cy Young, Jr.", "tab", "cleared: Alfred Smith Di Ed Smith//Cy Young, Jr."),
  )
  play(() => {
    id = meeting_with_all_cleared().id
    rename_member("Ann", "Alfred Smith")
    rename_member("Bo", "Ed Smith")
    rename_member("Cy", "Cy Young, Jr.")
    tab = new_item_form(id)
    tab.type(concerned, typed)
    tab.press(key)
    tab.click("Add to agenda")
    expect outcome(id, "New") == expected
  })
}

type Ending = enter | tab | click | save

// A click is on whichever option is highlighted. For `save`, the name is left in the field.
fn enter(tab: BrowserTab, field: Str, name: Str, is_pasted: Bool, ending: Ending) {
  if is_pasted { tab.paste(field, name) } else { tab.type(field, name) }
  match ending {
    :enter | :tab => tab.press(ending.name)
    :click => tab.click(css("[role=option][aria-selected=true]"))
    :save => {}
  }
}

test "an organization's name isn't cut at a comma" {
  set_time_limit(2m)
  play(() => {
    (id, _, _) = (scheduled("AGM", "2027-06-01"), listed("Oak Trust"), listed("Oak Trust, Leeds"))
    ending = each(Ending.enter, Ending.tab, Ending.click, Ending.save)
    tab = new_item_form(id)
    enter(tab, involved, "Oak Trust, Leeds", each(false, true), ending)
    tab.click("Add to agenda")
    expect item_called(id, "New").organizations == ["Oak Trust, Leeds"]
  })
}

test "a name with a comma that isn't listed gets one offer, and holds up the save" {
  play(() => {
    id = scheduled("AGM", "2027-06-01")
    tab = new_item_form(id)
    tab.type(involved, "Acme, Inc.")
    tab.press("tab")
    expect tab.texts(css(".picker .prompt span")) == ["“Acme, Inc.” isn't on the list."]
    tab.click("Add to agenda")
    expect agenda_of(id).items.is_empty()

    is_taken = each(true, false)
    tab.click(if is_taken { "Add it to the list" } else { "Remove: Acme, Inc." })
    tab.click("Add to agenda")
    expect item_called(id, "New").organizations == if is_taken { ["Acme, Inc."] } else { [] }
  })
}

test "a name that's still in the field doesn't get in the way of removing another" {
  play(() => {
    id = meeting_with_all_cleared().id
    tab = new_item_form(id)
    enter(tab, involved, "Bank", false, :enter)
    tab.type(involved, "Cafe")
    tab.click("Remove: Bank")
    tab.click("Add to agenda")
    expect item_called(id, "New").organizations == ["Cafe"]
  })
}

table Word | text: Str {
  oak      | "Oak"
  bank     | "Bank"
  emile    | "Émile"
}

table Joint | text: Str {
  space     | " "
  comma     | ", "
  semicolon | "; "
  quote     | " \""
  tab       | "\t"
}

// `which` is taken round the names that are on offer.
data Entry { which: u8, is_upper: Bool, is_padded: Bool, is_pasted: Bool, ending: Ending }
type Entries = List<Entry> where 1 <= it.size <= 3

test "whatever the names, an item gets just those that were entered whole" (
  first: Word,
  joint: Joint,
  second: Word,
  is_about_members: Bool,
  entries: Entries,
) {
  set_time_limit(5m)
  whole = "{first.text}{joint.text}{second.text}"
  offered =
    Set.of([whole, "A {whole}", "{whole}, Leeds", Text(first.text), Text(second.text)]).keys()
  play(() => {
    for i, name in offered {
      _ = listed(name)
      secretary().send(inviting(name, "m{i}@example.com"))
    }

    id = scheduled("AGM", "2027-06-01")
    tab = new_item_form(id)
    var meant = List<Text>()
    for Entry { which, is_upper, is_padded, is_pasted, ending } in entries {
      name = offered[Int(which) % offered.size]
      meant.push_unique(name)
      cased = if is_upper { unicode.upper(name) } else { unicode.lower(name) }
      typed = if is_padded { " {cased} " } else { cased }
      field = if is_about_members { concerned } else { involved }
      enter(tab, field, typed, is_pasted or joint is :tab, ending)
      if ending is :save { break }
    }

    tab.click("Add to agenda")
    item = item_called(id, "New")
    expect names(item, :must_leave).sorted() == if is_about_members { meant.sorted() } else { [] }
    expect item.organizations == if is_about_members { [] } else { meant }
  })
}
