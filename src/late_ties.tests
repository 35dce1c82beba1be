// A tie that's declared after the meeting's day. interests.tests has the late interests.
import test_tabs { css }
import server/scenarios
import ./main { play }
import ./helpers/agendas { excusing, put_on_agenda, record_now, verdicts }
import ./helpers/answers { has_no_tie, has_tie }
import ./helpers/boards { meeting_with_lunch_waiting, Sample, usual_wording }
import ./helpers/clock { march_4, skip_to }
import ./helpers/lists { rename }
import ./helpers/screens { wording_once_recorded }

with scenarios

test "a late tie isn't counted and is called late, but new details don't make a tie late"
    with test_tabs {
  play(() => {
    Sample { id, ann, di, .. } = meeting_with_lunch_waiting()
    skip_to(march_4)
    has_tie(ann, "Bank")
    has_tie(di, "Bank", "My son is now its manager")
    expect wording_once_recorded(id) == [
      "Loan: Di had declared a tie to Bank, and had to leave. Ann declared a tie to Bank after the meeting, and isn't counted. 2 members could decide, short of the 3 needed.",
      usual_wording[1],
    ]
    expect verdicts(id) == [:too_few, :waiting]
  })
}

test "a member with one tie on the day and one late has a sentence for each" with test_tabs {
  play(() => {
    Sample { id, di, .. } = meeting_with_lunch_waiting()
    put_on_agenda(id, "Party", ["Bank", "Cafe"])
    skip_to(march_4)
    has_tie(di, "Cafe")
    expect wording_once_recorded(id) == [
      usual_wording[0],
      "Lunch: Di declared a tie to Cafe after the meeting, and isn't counted. Not counted, for want of a declaration: Cy. 2 members could decide, short of the 3 needed.",
      "Party: Di had declared a tie to Bank, and had to leave. Di declared a tie to Cafe after the meeting, and isn't counted. Not counted, for want of a declaration: Cy. 2 members could decide, short of the 3 needed.",
    ]
  })
}

test "a tie that had ended by the day is late if it's declared again, unless its member was away"
    with test_tabs {
  play(() => {
    Sample { id, bo, di, .. } = meeting_with_lunch_waiting()
    has_no_tie(di, ["Bank"])
    bo.send(excusing("Bo", id))
    skip_to(march_4)
    rename("Bank", "Bank plc")
    for member in [bo, di] { has_tie(member, "Bank plc") }
    expect wording_once_recorded(id)[0]
      == "Loan: Di declared a tie to Bank after the meeting, and isn't counted. 2 members could decide, short of the 3 needed."
  })
}

test "a meeting's screen says which ties were declared after it" with test_tabs {
  play(() => {
    Sample { id, ann, bo, di, .. } = meeting_with_lunch_waiting()
    put_on_agenda(id, "Party", ["Bank", "Cafe"])
    skip_to(march_4)
    has_tie(ann, "Bank")
    has_tie(di, "Cafe")
    if each(true, false) { record_now(id) }
    tab = bo.open_tab("/meetings/{id}")
    expect tab.texts(css(".group.must_leave li"))
      == ["Di tie to Bank", "Di tie to Bank tie to Cafe declared after the meeting"]
    expect tab.texts(css(".group.tied_late li")) == [
      "Ann tie to Bank declared after the meeting",
      "Di tie to Cafe declared after the meeting",
      "Ann tie to Bank declared after the meeting",
    ]
  })
}

data Reply { is_from_ann: Bool, is_about_bank: Bool, is_tie: Bool }
type Replies = List<Reply> where it.size <= 4

// `ties` has a member's name and an organization's for each tie that stands.
fn send_all(sample: Sample, replies: [Reply], edit ties: Set<(Text, Text)>) {
  for Reply { is_from_ann, is_about_bank, is_tie } in replies {
    (who, client) = if is_from_ann { ("Ann", sample.ann) } else { ("Di", sample.di) }
    name = if is_about_bank { "Bank" } else { "Cafe" }
    if is_tie {
      has_tie(client, name)
      ties.add((who, name))
    } else {
      has_no_tie(client, [name])
      ties.swap_remove((who, name))
    }
  }
}

test "whatever is declared around a day's end, the page's minutes date each tie truly" (
  in_time: Replies,
  too_late: Replies,
) with test_tabs {
  set_time_limit(5m)
  play(() => {
    sample = meeting_with_lunch_waiting()
    var ties = Set<(Text, Text)>()
    ties.add(("Di", "Bank"))
    skip_to("2027-03-02T11:59:00Z")
    send_all(sample, in_time, edit ties)
    on_the_day = copy ties
    skip_to("2027-03-02T12:00:01Z")
    send_all(sample, too_late, edit ties)

    paragraphs = wording_once_recorded(sample.id)
    for i, name in ["Bank", "Cafe"] {
      for who in ["Ann", "Bo", "Cy", "Di"] {
        was_tied = on_the_day.has((who, name))
        expect paragraphs[i].contains("{who} had declared a tie to {name},") == was_tied
        expect paragraphs[i].contains("{who} declared a tie to {name} after the meeting")
          == (ties.has((who, name)) and not was_tied)
      }
    }
  })
}
