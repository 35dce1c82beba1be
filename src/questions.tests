// The yearly form, as a member uses it.
import test_tabs { css, role }
import server/scenarios { becomes_true, wait }
import ./bylaws { Bylaws }
import ./declarations
import ./main { play }
import ./helpers/accounts { invited, secretary, signed_in }
import ./helpers/agendas { agenda_of, names, put_on_agenda, scheduled }
import ./helpers/answers { has_no_tie, has_tie, question_about }
import ./helpers/clock { skip_to }
import ./helpers/lists { listed, rename, set_bylaws }

with scenarios, test_tabs

test "a member declares one tie, and then no tie to the rest" {
  play(() => {
    for name in ["Dairy", "Bank", "Cafe"] { _ = listed(name) }
    tab = invited("Ann").open_tab("/declaration")
    expect tab.is_visible("Your 2027 declaration") and tab.is_visible("0 of 3 answered")

    tab.click("I have a tie to Cafe")
    tab.click("Other tie")
    tab.click("Declare this tie")
    expect tab.is_visible("Say what the tie is.")
    tab.type("Details", "An old friend runs it")
    tab.click("Declare this tie")
    expect tab.is_visible("1 of 3 answered") and tab.texts(css("nav .badge")) == ["2"]

    tab.click("No tie to the remaining 2")
    expect tab.is_visible("I have no tie to Bank or Dairy.")
    tab.click("I declare this")
    expect tab.texts(css(".answer")) == [
      "Declared Mar 1, 2027 · No tie",
      "Declared Mar 1, 2027 · Other tie: An old friend runs it",
      "Declared Mar 1, 2027 · No tie",
    ]
    expect tab.texts(css("[aria-pressed=true]")) == ["No tie", "I have a tie", "No tie"]
    expect tab.has_text(css(".alert"), "Your declaration is complete.")
  })
}

test "a stray click beside a form doesn't throw away what's typed in it" {
  play(() => {
    _ = listed("Bank")
    tab = invited("Ann").open_tab("/declaration")
    tab.click("I have a tie to Bank")
    tab.type("Details", "My son manages the branch")
    tab.point_at(role(:dialog), -20.0, 20.0)
    tab.pointer_down()
    tab.pointer_up()
    expect tab.is_visible(role(:dialog)) and tab.value("Details") == "My son manages the branch"

    tab.press("escape")
    expect not tab.is_visible("Details")
  })
}

test "ending a tie is confirmed first, and both answers stay in the history" {
  play(() => {
    (ann, _) = (invited("Ann"), listed("Bank"))
    has_tie(ann, "Bank", "My son")
    tab = ann.open_tab("/declaration")
    tab.click("No tie to Bank")
    tab.click("Cancel")
    expect question_about(ann, "Bank").latest?.tie is not none

    tab.click("No tie to Bank")
    tab.click("I have no tie")
    tab.click("History of answers")
    expect tab.texts(css(".history div small")) == ["No tie", "Relative: My son"]
  })
}

test "renewing the rest in a new year leaves last year's tie to be confirmed by itself" {
  play(() => {
    set_bylaws(Bylaws { quorum: 3, first_month: 5 })
    for name in ["Bank", "Cafe", "Dairy"] { _ = listed(name) }
    ann = invited("Ann")
    has_tie(ann, "Bank", "My son")
    has_no_tie(ann, ["Cafe", "Dairy"])
    wait(24h * 31)

    tab = signed_in("Ann").open_tab("/declaration")
    expect tab.is_visible("0 of 3 answered") and tab.count(css("[aria-pressed=true]")) == 0
    tab.click("No tie to the remaining 2")
    tab.click("I declare this")
    expect tab.texts(css(".due .answer")) == ["To renew from Mar 1, 2027 · Relative: My son"]
    tab.click("I have a tie to Bank")
    tab.click("Declare this tie")
    expect tab.is_visible("Declared Apr 1, 2027 · Relative: My son")
  })
}

test "what was answered by a fast clock is asked again, since no meeting can go by it yet" {
  play(() => {
    _ = (invited("Ann"), listed("Bank"), listed("Cafe"))
    id = scheduled("AGM", "2027-03-10")
    put_on_agenda(id, "Loan", ["Bank"])
    put_on_agenda(id, "Lunch", ["Cafe"])
    skip_to("2027-03-20T09:00:00Z")
    has_tie(signed_in("Ann"), "Bank")
    has_no_tie(signed_in("Ann"), ["Cafe"])

    skip_to("2027-03-02T09:00:00Z")
    tab = signed_in("Ann").open_tab("/declaration")
    expect tab.is_visible("0 of 2 answered")
    expect tab.is_visible("To confirm, since it's dated Mar 20, 2027 · No tie")
    tab.click("I have a tie to Bank")
    tab.click("Declare this tie")
    tab.click("No tie to Cafe")
    items = agenda_of(id).items
    expect names(items[0], :must_leave) == ["Ann"] and names(items[1], :may_stay) == ["Ann"]
  })
}

test "an organization that's added while a member is confirming the rest stays unanswered" {
  play(() => {
    (ann, _, _) = (invited("Ann"), listed("Bank"), listed("Cafe"))
    tab = ann.open_tab("/declaration")
    tab.click("No tie to the remaining 2")
    _ = listed("Dairy")
    expect becomes_true(15s, () => tab.count(css(".due")) == 3)
    tab.click("I declare this")
    expect question_about(ann, "Dairy").status is :never_answered
  })
}

test "an answer is saved once, whatever the network does" {
  play(() => {
    (ann, _) = (invited("Ann"), listed("Bank"))
    tab = ann.open_tab("/declaration")
    tab.set_network(each(:lost_request(1), :lost_reply(1), :repeat(5s)))
    tab.click("No tie to Bank")
    wait(45s)
    expect ann.send(Server.declarations.mine()).history.size == 1
    expect tab.is_visible("Declared Mar 1, 2027 · No tie")
  })
}

test "a secretary with no seat has no form" {
  play(() => {
    tab = secretary().open_tab("/board")
    expect not tab.is_visible("Declaration")
    tab.visit("/declaration")
    expect tab.is_visible("Only members of the board make a declaration.")
  })
}

// ## One answer after another

test "no tie to the rest is saved after no tie to one, but not for one that's renamed meanwhile" {
  play(() => {
    for name in ["Bank", "Cafe", "Dairy"] { _ = listed(name) }
    ed = invited("Ed")
    tab = ed.open_tab("/declaration")
    tab.click("No tie to Bank")
    tab.click("No tie to the remaining 2")
    is_renamed = each(false, true)
    if is_renamed {
      rename("Cafe", "Casino")
      expect becomes_true(15s, () => tab.screen().contains("Casino"))
    }

    expect tab.is_visible("I have no tie to Cafe or Dairy.")
    tab.click("I declare this")
    expect tab.screen().contains("has changed since") == is_renamed
    expect tab.screen().contains("Your declaration is complete.") == not is_renamed
    if is_renamed {
      expect question_about(ed, "Casino").status is :never_answered
    }
  })
}

test "no tie to the rest leaves out an answer that's still on its way" {
  play(() => {
    for name in ["Bank", "Cafe", "Dairy"] { _ = listed(name) }
    ed = invited("Ed")
    tab = ed.open_tab("/declaration")
    tab.set_network(each(:late_request(5s), :late_reply(5s)))
    tab.click("No tie to Bank")
    tab.click(css("button.primary"))
    expect tab.is_visible("I have no tie to Cafe or Dairy.")
    wait(each(0s, 10s))
    tab.click("I declare this")
    wait(10s)
    expect tab.has_text(css(".alert"), "Your declaration is complete.")
    expect ed.send(Server.declarations.mine()).history.size == 3
  })
}

table Row | label: Str {
  bank    | "Bank"
  cafe    | "Cafe"
  dairy   | "Dairy"
  farm    | "Farm"
}

type Press = no_tie(Row) | tie(Row) | the_rest
type Presses = List<Press> where it.size <= 8

test "a member who has the app to themselves is never refused, whatever they answered before" (
  presses: Presses,
) {
  set_time_limit(5m)
  play(() => {
    for row in Row.all { _ = listed(row.label) }
    ed = invited("Ed")
    tab = ed.open_tab("/declaration")
    var is_tied: List<Bool?> = List.filled(4, none)
    for press in presses + [:the_rest] {
      match press {
        :no_tie(row) => {
          tab.click("No tie to {row.label}")
          if is_tied[Int(row)] == true { tab.click("I have no tie") }
          is_tied[Int(row)] = false
        }
        :tie(row) => {
          tab.click("I have a tie to {row.label}")
          tab.click("Job")
          tab.click("Declare this tie")
          is_tied[Int(row)] = true
        }
        :the_rest => if is_tied.count(it => it is none) > 1 {
          tab.click("No tie to the remaining {is_tied.count(it => it is none)}")
          tab.click("I declare this")
          is_tied = is_tied.map(it => some(it == true))
        }
      }

      saved = ed.send(Server.declarations.mine()).questions
      expect saved.map(it => it.latest.map(answer => answer.tie is not none)) == is_tied
    }
  })
}
