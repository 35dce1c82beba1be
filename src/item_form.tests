// The form for adding or editing an item, and its two name pickers.
import test_tabs { BrowserTab, css, role }
import unicode
import server/scenarios
import ./main { play }
import ./people { Appointment }
import ./helpers/accounts { invited, inviting, leaving, reappoint, secretary }
import ./helpers/agendas { agenda_of, item_called, name_on, names, outcome, scheduled, verdicts }
import ./helpers/boards { meeting_with_all_cleared, meeting_with_each_verdict, Sample }
import ./helpers/lists { archive, listed, listing_of }
import ./helpers/screens { concerned, group, involved, new_item_form }

with scenarios, test_tabs

test "a secretary enters an item with two organizations, narrows it, and removes it" {
  play(() => {
    tab = secretary().open_tab("/meetings/{meeting_with_each_verdict().id}")
    tab.click("Add item")
    tab.type("What's to be decided", "Fair")
    for name in ["Bank", "Cafe"] {
      tab.type("Organizations involved", name)
      tab.click(role(:option, name))
    }

    tab.click("Add to agenda")
    expect tab.is_visible("Involves Bank and Cafe") and group(tab, 4, :may_stay) == ["Ann", "Bo"]
    expect group(tab, 4, :to_ask) == ["Cy about Cafe"]

    tab.click("Actions for Fair")
    tab.click("Edit")
    tab.press_in("Organizations involved", "backspace")
    tab.type("Members needed", "4")
    tab.click("Save")
    expect tab.texts(css(".tally p"))[3] == "3 can decide, and it takes 4."

    tab.click("Actions for Fair")
    tab.click("Remove")
    tab.click("Remove it")
    expect tab.texts(css(".item h2")) == ["1. Loan", "2. Lunch", "3. Milk"]
  })
}

// Otherwise the item would involve nobody, and be cleared.
test "an item isn't saved with an organization that was typed but not picked" {
  play(() => {
    tab = secretary().open_tab("/meetings/{meeting_with_each_verdict().id}")
    tab.click("Add item")
    tab.type("What's to be decided", "Posters")
    tab.type("Organizations involved", each("Printer", "Ban"))
    if each(true, false) { tab.focus("Members needed") }
    tab.click("Add to agenda")
    expect tab.count(css(".item")) == 3

    tab.click("Add it to the list")
    tab.click("Add to agenda")
    expect tab.texts(css(".verdict"))[3] == "Waiting for answers"
  })
}

test "a secretary names members on a new item, and takes one off it" {
  play(() => {
    Sample { id, bo, .. } = meeting_with_all_cleared()
    tab = secretary().open_tab("/meetings/{id}")
    tab.click("Add item")
    tab.type("What's to be decided", "Gifts")
    tab.type("Members it concerns", "B")
    tab.click(role(:option, "Bo"))
    tab.type("Members it concerns", "ann")  // A whole name needn't be picked.
    tab.click("Add to agenda")
    expect group(tab, 4, :must_leave) == ["Ann the item concerns them", "Bo the item concerns them"]

    tab.click("Actions for Gifts")
    tab.click("Edit")
    tab.press_in("Members it concerns", "backspace")
    tab.click("Save")
    expect outcome(id, "Gifts") == "cleared: Ann Cy Di//Bo"
    expect bo.open_tab("/").texts(css(".meeting li > div"))
      == ["1. Loan", "2. Lunch", "3. Expenses", "4. Gifts You step out"]
  })
}

test "only members with a seat are offered, and one who has left doesn't hold up an edit" {
  play(() => {
    id = meeting_with_all_cleared().id
    name_on(id, "Expenses", ["Ann"])
    secretary().send(leaving("Ann"))
    tab = secretary().open_tab("/meetings/{id}")
    tab.click("Actions for Expenses")
    tab.click("Edit")
    expect tab.screen().contains("Ann (no seat)")
    tab.press_in("Members it concerns", "arrowdown")
    expect tab.texts(role(:option)) == ["Bo", "Cy", "Di"]

    tab.type("What's to be decided", "Travel")
    tab.click("Save")
    expect outcome(id, "Travel") == "cleared: Bo Cy Di//"
  })
}

test "an item isn't saved with part of a member's name" {
  play(() => {
    tab = secretary().open_tab("/meetings/{meeting_with_all_cleared().id}")
    tab.click("Add item")
    tab.type("What's to be decided", "Gifts")
    tab.type("Members it concerns", "An")
    tab.click("Add to agenda")
    expect tab.is_visible("“An” has no seat at this meeting, so can't be named.")
    expect tab.count(css(".item")) == 3
  })
}

test "an archived organization isn't offered for an item" {
  play(() => {
    _ = (listed("Bank"), listed("Bakery"))
    archive("Bakery")
    tab = secretary().open_tab("/meetings/{scheduled("AGM", "2027-06-01")}")
    tab.click("Add item")
    tab.type("Organizations involved", "Ba")
    expect tab.texts(role(:option)) == ["Bank"]
  })
}

test "retitling an item doesn't drop an organization that another secretary has just added" {
  play(() => {
    id = meeting_with_each_verdict().id
    (first, second) = (
      secretary().open_tab("/meetings/{id}"),
      invited("Sam", :secretary).open_tab("/meetings/{id}"),
    )
    for tab in [first, second] {
      tab.click("Actions for Loan")
      tab.click("Edit")
    }

    second.type("What's to be decided", "Mortgage")
    first.type("Organizations involved", "Dairy")
    first.click(role(:option, "Dairy"))
    first.click("Save")
    second.click("Save")
    expect agenda_of(id).items[0].topic.title == "Loan"

    second.click("Save")
    expect second.texts(css(".item h2"))[0] == "1. Mortgage"
    expect agenda_of(id).items[0].organizations == ["Bank", "Dairy"] and verdicts(id)[0] is :too_few
  })
}

// ## What's typed in a name picker

fn rename_member(name: Str, new_name: Str) {
  reappoint(name, Appointment { name: new_name, position: :member })
}

test "Enter picks the organization whose whole name was typed, or else the first match" {
  (typed, picked) = each(("bank", "Bank"), ("Caf", "Cafe"), ("Ban", "Allied Bank"))
  play(() => {
    (id, _) = (meeting_with_all_cleared().id, listed("Allied Bank"))
    tab = new_item_form(id)
    tab.type(involved, typed)
    tab.press("enter")
    tab.click("Add to agenda")
    expect item_called(id, "New").organizations == [picked]
    expect names(item_called(id, "New"), :must_leave).has("Di") == (picked == "Bank")
  })
}

test "another match can still be chosen by a click or the arrow keys" {
  play(() => {
    (id, _) = (meeting_with_all_cleared().id, listed("Allied Bank"))
    tab = new_item_form(id)
    tab.type(involved, "Bank")
    if each(true, false) {
      tab.click(role(:option, "Allied Bank"))
    } else {
      tab.press("arrowdown")
      tab.press("enter")
    }

    tab.click("Add to agenda")
    expect item_called(id, "New").organizations == ["Allied Bank"]
  })
}

test "a member's whole name names just them, even if it's part of another's or has a comma" {
  (typed, key, expected) = each(
    ("Ed Smith", "enter", "cleared: Alfred Smith Cy Young, Jr. Di//Ed Smith"),
    ("Cy Young, Jr.", "tab", "cleared: Alfred Smith Di Ed Smith//Cy Young, Jr."),
  )
  play(() => {
    id = meeting_with_all_cleared().id
    rename_member("Ann", "Alfred Smith")
    rename_member("Bo", "Ed Smith")
    rename_member("Cy", "Cy Young, Jr.")
    tab = new_item_form(id)
    tab.type(concerned, typed)
    tab.press(key)
    tab.click("Add to agenda")
    expect outcome(id, "New") == expected
  })
}

type Ending = enter | tab | click | save

// A click is on whichever option is highlighted. For `save`, the name is left in the field.
fn enter(tab: BrowserTab, field: Str, name: Str, is_pasted: Bool, ending: Ending) {
  if is_pasted { tab.paste(field, name) } else { tab.type(field, name) }
  match ending {
    :enter | :tab => tab.press(ending.name)
    :click => tab.click(css("[role=option][aria-selected=true]"))
    :save => {}
  }
}

test "an organization's name isn't cut at a comma" {
  set_time_limit(2m)
  play(() => {
    (id, _, _) = (scheduled("AGM", "2027-06-01"), listed("Oak Trust"), listed("Oak Trust, Leeds"))
    ending = each(Ending.enter, Ending.tab, Ending.click, Ending.save)
    tab = new_item_form(id)
    enter(tab, involved, "Oak Trust, Leeds", each(false, true), ending)
    tab.click("Add to agenda")
    expect item_called(id, "New").organizations == ["Oak Trust, Leeds"]
  })
}

test "a name with a comma that isn't listed gets one offer, and holds up the save" {
  play(() => {
    id = scheduled("AGM", "2027-06-01")
    tab = new_item_form(id)
    tab.type(involved, "Acme, Inc.")
    tab.press("tab")
    expect tab.texts(css(".picker .prompt span")) == ["“Acme, Inc.” isn't on the list."]
    tab.click("Add to agenda")
    expect agenda_of(id).items.is_empty()

    is_taken = each(true, false)
    tab.click(if is_taken { "Add it to the list" } else { "Remove: Acme, Inc." })
    tab.click("Add to agenda")
    expect item_called(id, "New").organizations == if is_taken { ["Acme, Inc."] } else { [] }
  })
}

test "an unlisted organization and part of a member's name each hold up the save in turn" {
  play(() => {
    id = meeting_with_all_cleared().id
    tab = new_item_form(id)
    enter(tab, involved, "Acme, Inc.", false, :tab)
    tab.type(concerned, "An")
    tab.click("Add to agenda")
    expect tab.is_visible("Add “Acme, Inc.” to the list, or take it off this item.")
    tab.click("Add it to the list")
    tab.click("Add to agenda")
    expect tab.is_visible("“An” has no seat at this meeting, so can't be named.")
    tab.click("Remove: An")
    tab.click("Add to agenda")
    expect outcome(id, "New") == "waiting: /Ann Bo Cy Di/"
    expect listing_of("Acme, Inc.").profile.dealing is :other
  })
}

test "an archived organization's name brings no offer to add it, and is refused" {
  play(() => {
    (id, _) = (meeting_with_all_cleared().id, listed("Dairy"))
    archive("Dairy")
    tab = new_item_form(id)
    enter(tab, involved, "dairy", false, :tab)
    expect not tab.is_visible("Add it to the list")
    tab.click("Add to agenda")
    expect tab.is_visible("Dairy is archived, so members aren't asked about it. Restore it first.")
  })
}

test "an unmatched name that has since been listed is matched at the field's next change" {
  play(() => {
    (id, _) = (scheduled("AGM", "2027-06-01"), listed("Bank"))
    tab = new_item_form(id)
    for name in ["Acme", "ACME"] { enter(tab, involved, name, false, :tab) }
    tab.click(css(".picker .prompt:nth-last-child(2) button"))
    expect tab.texts(css(".picker .prompt span")) == ["“ACME” isn't on the list."]
    enter(tab, involved, "Bank", false, :tab)
    tab.click("Add to agenda")
    expect item_called(id, "New").organizations == ["Acme", "Bank"]
  })
}

test "a name that's still in the field doesn't get in the way of removing another" {
  play(() => {
    id = meeting_with_all_cleared().id
    tab = new_item_form(id)
    enter(tab, involved, "Bank", false, :enter)
    tab.type(involved, "Cafe")
    tab.click("Remove: Bank")
    tab.click("Add to agenda")
    expect item_called(id, "New").organizations == ["Cafe"]
  })
}

table Word | text: Str {
  oak      | "Oak"
  bank     | "Bank"
  emile    | "Émile"
}

table Joint | text: Str {
  space     | " "
  comma     | ", "
  semicolon | "; "
  quote     | " \""
  tab       | "\t"
}

// `which` is taken round the names that are on offer.
data Entry { which: u8, is_upper: Bool, is_padded: Bool, is_pasted: Bool, ending: Ending }
type Entries = List<Entry> where 1 <= it.size <= 3

test "whatever the names, an item gets just those that were entered whole" (
  first: Word,
  joint: Joint,
  second: Word,
  is_about_members: Bool,
  entries: Entries,
) {
  set_time_limit(5m)
  whole = "{first.text}{joint.text}{second.text}"
  offered =
    Set.of([whole, "A {whole}", "{whole}, Leeds", Text(first.text), Text(second.text)]).keys()
  play(() => {
    for i, name in offered {
      _ = listed(name)
      secretary().send(inviting(name, "m{i}@example.com"))
    }

    id = scheduled("AGM", "2027-06-01")
    tab = new_item_form(id)
    var meant = List<Text>()
    for Entry { which, is_upper, is_padded, is_pasted, ending } in entries {
      name = offered[Int(which) % offered.size]
      meant.push_unique(name)
      cased = if is_upper { unicode.upper(name) } else { unicode.lower(name) }
      typed = if is_padded { " {cased} " } else { cased }
      field = if is_about_members { concerned } else { involved }
      enter(tab, field, typed, is_pasted or joint is :tab, ending)
      if ending is :save { break }
    }

    tab.click("Add to agenda")
    item = item_called(id, "New")
    expect names(item, :must_leave).sorted() == if is_about_members { meant.sorted() } else { [] }
    expect item.organizations == if is_about_members { [] } else { meant }
  })
}
